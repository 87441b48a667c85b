.titled { gap: 0.25rem; overflow-wrap: anywhere }
.titled p { margin: 0 }
