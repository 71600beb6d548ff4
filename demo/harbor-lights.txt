# Harbor Lights: six dancers and one swing. Times are minutes and seconds since the curtain rose.

PERFORMER ana
PERFORMER bex
PERFORMER cleo
PERFORMER dev
PERFORMER eli
PERFORMER finn
PERFORMER sam

PLACE left
PLACE right
PLACE bridge
CROSSING left right 0:45
CROSSING left bridge 0:20
CROSSING right bridge 0:35

COSTUME oilskin 0:15 0:10
COSTUME sailor 0:30 0:15
COSTUME formal 0:50 0:25

SCENE quay Morning on the Quay
ENTRANCE fishwife-1 quay 0:00-2:00 essential ana  oilskin left   left   Lead the basket line
ENTRANCE fishwife-2 quay 0:00-2:00 optional  bex  oilskin left   left   Second in the basket line
ENTRANCE fishwife-3 quay 0:00-2:00 optional  cleo oilskin left   right  Last in the basket line
PROP     gangplank  quay 2:10-2:30 essential dev  sailor  right  right  Set it on the blue spikes
LINE     ship-ahoy  quay 2:30-2:40 essential eli  oilskin bridge bridge "Sail on the horizon!"
ENTRANCE bosun      quay 2:40-4:00 essential finn sailor  right  left   Down the gangplank

SCENE tavern The Rusty Anchor
PROP     barrel     tavern 5:00-5:20 essential dev  sailor left  left  Roll it to center
PROP     tankards   tavern 5:00-5:30 optional  bex  sailor right right Tray to the upstage table
ENTRANCE hornpipe-1 tavern 5:40-7:30 essential eli  sailor left  left  Solo on the barrel
ENTRANCE hornpipe-2 tavern 5:40-7:30 optional  dev  sailor left  right Downstage of the barrel
ENTRANCE hornpipe-3 tavern 5:40-7:30 optional  cleo sailor right right Upstage of the barrel
LIFT     table-toss tavern 7:35-7:50 optional  dev  sailor right right bex sailor right right
LINE     last-call  tavern 8:00-8:10 essential ana  sailor right right "Time, gentlemen!"

SCENE ball The Admiral's Ball
ENTRANCE waltz-1  ball 10:00-12:00 essential cleo formal left   left   Open the waltz
ENTRANCE waltz-2  ball 10:00-12:00 essential eli  formal left   left   Open the waltz
PROP     lanterns ball 11:00-11:30 essential bex  formal bridge bridge Hang all three
LIFT     swan     ball 12:05-12:25 essential finn formal left   right  ana formal left right On the key change

KNOWS sam TRACK ana
KNOWS sam TRACK bex
KNOWS sam TRACK dev
KNOWS cleo TRACK ana
KNOWS finn DUTY gangplank
KNOWS eli DUTY barrel

CLEAR table-toss dev bex
CLEAR table-toss dev sam
CLEAR swan finn ana
CLEAR swan eli cleo
