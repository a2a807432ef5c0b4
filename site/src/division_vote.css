.division { --gap: .6rem }
.division h3 { margin: 0; font-size: 1rem }
