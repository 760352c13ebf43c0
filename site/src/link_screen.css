.link-page { max-width: 48rem }
