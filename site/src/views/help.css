.help { width: 38rem }
