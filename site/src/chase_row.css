.chase { flex-wrap: wrap; row-gap: .4rem }
.letter, .answers { flex-basis: 100% }
