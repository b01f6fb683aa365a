// A digital face that fits an 80 by 24 terminal.
screen 27

digits HH:MM at 5,11

// A heart, all day.
icon at 11,4
  ##.##
  #####
  .###.
  ..#..

// The moon at night, and the step count by day.
icon at 12,18 during 22:00-07:00
  .##
  ##.
  ##.
  .##
digits 84 at 10,18 during 07:00-22:00

// A bell while the alarm is snoozing.
icon at 5,6 during 06:45-07:15
  .##.
  .##.
  ####

// This one is rejected, because it pushes the heart off the screen.
pattern leap every 15: 0,0 5,0 0,5 -5,0 0,-5
