.closer-look { outline: none; background: color-mix(in srgb, #ffc53d 14%, transparent) }
