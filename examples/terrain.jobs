# Six terrain jobs that want more than twice the machine's memory between them.
memory 256

job flood-map importance 4
  repeat 1500
    read 0-79              # elevation tiles
    write 80-99            # water depths
  end

job hillshade importance 2
  repeat 1500
    read 0-89
    write 90-119
  end

job contours               # moves on to a second map sheet halfway
  repeat 800
    read 0-69
    write 140-149
  end
  repeat 800
    read 70-139
    write 150-159
  end

job viewshed               # casts rays all over its tiles
  repeat 300
    read 490 among 0-169
    write 170-179
  end

job slope arrives 20000
  repeat 1500
    read 0-49
    write 50-69
  end

job thumbnail importance 2 arrives 150000
  repeat 1000
    read 0-15
    write 16-19
  end
