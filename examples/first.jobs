memory 100              # The machine has room for 100 pages.

job slope
  repeat 500
    read 0-59           # Pages 0 to 59, in order
  end

job shade importance 2
  repeat 500
    read 0-49
    write 50-59
  end
