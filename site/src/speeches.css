.speech { display: grid; gap: .75rem }
.speech h3 { font-size: 1.1rem }
