.wait { max-width: 13rem; line-height: 1.25 }
