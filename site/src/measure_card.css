.measure { align-content: start }
h2 { font-size: 1.1rem }
p { margin: 0 }
.figure { font-size: 2rem; font-weight: 650; line-height: 1.25 }
