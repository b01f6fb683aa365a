// A digital face that fits an 80 by 24 terminal.
screen 29

digits HH:MM at 6,12

// A heart, all day.
icon at 12,5
  ##.##
  #####
  .###.
  ..#..

// The moon at night, and the step count by day.
icon at 13,20 during 22:00-07:00
  .##
  ##.
  ##.
  .##
digits 842 at 9,19 during 07:00-22:00

// A bell while the alarm is snoozing.
icon at 6,6 during 06:45-07:15
  .##.
  ####
  ####
  .#..

pattern leap every 15: 0,0 4,0 0,4 -4,0 0,-4
