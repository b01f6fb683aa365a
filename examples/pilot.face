// An analog face, for a terminal of 104 by 31 or more.
screen 41
limit 7%

hand hour at 20,20 length 10
hand minute at 20,20 length 16

// The hub, which both hands overlap.
icon at 19,19
  .#.
  ###
  .#.

digits 12 at 17,3
digits 3 at 35,18
digits 6 at 19,33
digits 9 at 3,18

// A battery while it charges.
icon at 17,26 during 07:00-08:00
  ######.
  #.#.#.#
  ######.

pattern hourly every 60: 0,0 1,1 -1,1 1,-1 -1,-1
