// A gray face that goes dimmer at night. It fits an 80 by 24 terminal, where b shows what that gains.
screen 29
limit 13%

dim to 40% during 22:00-07:00
dim to 15% during 00:00-05:00

// Thick digits, which small shifts alone can't cool.
digits HH at 7,4 scale 2 brightness 60%
digits MM at 7,15 scale 2 brightness 35%

// A bell at full brightness, while the alarm is snoozing.
icon at 23,13 during 06:45-07:15
  .##.
  .##.
  ####
