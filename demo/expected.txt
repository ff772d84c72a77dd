A program, a heap and a stack:
  00400000-00400fff r-x program at 0x0
  00401000-00401fff r-- program at 0x1000
  00402000-00403fff rw- program at 0x2000
  00600000-00600fff rw- zeros
  007ff000-007fffff rw- stack, with room for 0x100000 more
Faults:
  fetch 00400010  program at 0x0, which begins "code"
  store 00401010  refused: the page is r--
  load  00403000  refused: past the end of program
  store 00600100  zeros
  load  00000000  refused: nothing is mapped there
  store 007fcff8  zeros, and the stack now starts at 007fc000
  store 006feff8  refused: the stack is at its limit
After the heap has grown and the data has moved:
  00400000-00400fff r-x program at 0x0
  00401000-00401fff r-- program at 0x1000
  00403000-00403fff rw- program at 0x3000
  00500000-00500fff rw- program at 0x2000
  00600000-006fffff rw- zeros
  007fc000-007fffff rw- stack, with room for 0xfd000 more
Faults:
  load  00500000  program at 0x2000, which begins "data"
  store 0070fff8  refused: the stack would enter a guard gap
  store 00710000  zeros, and the stack now starts at 00710000
