.chase { flex-wrap: wrap; row-gap: .4rem }
.answers { flex-basis: 100% }
