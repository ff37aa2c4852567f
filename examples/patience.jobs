# These two can't share the machine's 256 frames. With no patience, mosaic sits out until watch ends.
patience 200000

job watch importance 1000
  repeat 500000
    read 0-9
  end

job mosaic
  repeat 1000
    read 0-249
  end
