# Three jobs with true sizes. Of the machine's 256 frames, dem leaves room for thumb but not slope.
job dem size 200
  repeat 100
    read 0-199
  end

job slope size 100
  repeat 50
    read 0-99
  end

job thumb arrives 500 size 56
  repeat 20
    read 0-55
  end
