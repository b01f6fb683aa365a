# Watch Face Wear Preview

Previews how an always-on watch face wears its round screen.
