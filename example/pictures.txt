# Two cameras without microphones. The shuffler adds the crowd to whichever is selected.
source WIDE
source GOAL
source PITCH
picture WIDE.out wide delay 40
picture GOAL.out goal delay 80
sound PITCH.out:1 crowd crowd mono

router RTR
cable WIDE.out to RTR.wide
cable GOAL.out to RTR.goal
cable RTR.sh to SH.cam
route RTR.sh from wide

shuffler SH
cable PITCH.out to SH.pitch
cable SH.out to VT.a
pass SH.out from cam
shuffle SH.out:1 from pitch:1 delay 40

server VT
