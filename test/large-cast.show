title: Pageant

# The floor plan, in metres across and down from the top left. The audience is at the bottom.
pace: 1.3
stage: 7 5.5, 19 11.5
scenery: 7 7.7, 7 5.5, 12.2 5.5
scenery: 13.8 5.5, 19 5.5, 19 7.7
scenery: 7 9.3, 7 11.5
scenery: 19 9.3, 19 11.5

door Left: 7 8.5
door Arch: 13 5.5
door Right: 19 8.5
station Left booth: 3 8.5
station Back rail: 13 2.2
station Right booth: 23 8.5
corner Back left: 4.5 3
corner Back right: 21.5 3

path: Left, Left booth, Back left, Back rail, Back right, Right booth, Right
path: Arch, Back rail

helper H0
helper H1
helper H2
helper H3
garment torso 0-0: on 6, off 3, covers torso
garment legs 0-0: on 6, off 3, covers legs
garment head 0-0: on 6, off 3, covers head
role R0-0: torso 0-0, legs 0-0, head 0-0
garment torso 0-1: on 6, off 3, covers torso
garment legs 0-1: on 6, off 3, covers legs
garment head 0-1: on 6, off 3, covers head
role R0-1: torso 0-1, legs 0-1, head 0-1
garment torso 0-2: on 6, off 3, covers torso
garment legs 0-2: on 6, off 3, covers legs
garment head 0-2: on 6, off 3, covers head
role R0-2: torso 0-2, legs 0-2, head 0-2
garment torso 0-3: on 6, off 3, covers torso
garment legs 0-3: on 6, off 3, covers legs
garment head 0-3: on 6, off 3, covers head
role R0-3: torso 0-3, legs 0-3, head 0-3
garment torso 0-4: on 6, off 3, covers torso
garment legs 0-4: on 6, off 3, covers legs
garment head 0-4: on 6, off 3, covers head
role R0-4: torso 0-4, legs 0-4, head 0-4
garment torso 1-0: on 6, off 3, covers torso
garment legs 1-0: on 6, off 3, covers legs
garment head 1-0: on 6, off 3, covers head
role R1-0: torso 1-0, legs 1-0, head 1-0
garment torso 1-1: on 6, off 3, covers torso
garment legs 1-1: on 6, off 3, covers legs
garment head 1-1: on 6, off 3, covers head
role R1-1: torso 1-1, legs 1-1, head 1-1
garment torso 1-2: on 6, off 3, covers torso
garment legs 1-2: on 6, off 3, covers legs
garment head 1-2: on 6, off 3, covers head
role R1-2: torso 1-2, legs 1-2, head 1-2
garment torso 1-3: on 6, off 3, covers torso
garment legs 1-3: on 6, off 3, covers legs
garment head 1-3: on 6, off 3, covers head
role R1-3: torso 1-3, legs 1-3, head 1-3
garment torso 1-4: on 6, off 3, covers torso
garment legs 1-4: on 6, off 3, covers legs
garment head 1-4: on 6, off 3, covers head
role R1-4: torso 1-4, legs 1-4, head 1-4
garment torso 2-0: on 6, off 3, covers torso
garment legs 2-0: on 6, off 3, covers legs
garment head 2-0: on 6, off 3, covers head
role R2-0: torso 2-0, legs 2-0, head 2-0
garment torso 2-1: on 6, off 3, covers torso
garment legs 2-1: on 6, off 3, covers legs
garment head 2-1: on 6, off 3, covers head
role R2-1: torso 2-1, legs 2-1, head 2-1
garment torso 2-2: on 6, off 3, covers torso
garment legs 2-2: on 6, off 3, covers legs
garment head 2-2: on 6, off 3, covers head
role R2-2: torso 2-2, legs 2-2, head 2-2
garment torso 2-3: on 6, off 3, covers torso
garment legs 2-3: on 6, off 3, covers legs
garment head 2-3: on 6, off 3, covers head
role R2-3: torso 2-3, legs 2-3, head 2-3
garment torso 2-4: on 6, off 3, covers torso
garment legs 2-4: on 6, off 3, covers legs
garment head 2-4: on 6, off 3, covers head
role R2-4: torso 2-4, legs 2-4, head 2-4
garment torso 3-0: on 6, off 3, covers torso
garment legs 3-0: on 6, off 3, covers legs
garment head 3-0: on 6, off 3, covers head
role R3-0: torso 3-0, legs 3-0, head 3-0
garment torso 3-1: on 6, off 3, covers torso
garment legs 3-1: on 6, off 3, covers legs
garment head 3-1: on 6, off 3, covers head
role R3-1: torso 3-1, legs 3-1, head 3-1
garment torso 3-2: on 6, off 3, covers torso
garment legs 3-2: on 6, off 3, covers legs
garment head 3-2: on 6, off 3, covers head
role R3-2: torso 3-2, legs 3-2, head 3-2
garment torso 3-3: on 6, off 3, covers torso
garment legs 3-3: on 6, off 3, covers legs
garment head 3-3: on 6, off 3, covers head
role R3-3: torso 3-3, legs 3-3, head 3-3
garment torso 3-4: on 6, off 3, covers torso
garment legs 3-4: on 6, off 3, covers legs
garment head 3-4: on 6, off 3, covers head
role R3-4: torso 3-4, legs 3-4, head 3-4
garment torso 4-0: on 6, off 3, covers torso
garment legs 4-0: on 6, off 3, covers legs
garment head 4-0: on 6, off 3, covers head
role R4-0: torso 4-0, legs 4-0, head 4-0
garment torso 4-1: on 6, off 3, covers torso
garment legs 4-1: on 6, off 3, covers legs
garment head 4-1: on 6, off 3, covers head
role R4-1: torso 4-1, legs 4-1, head 4-1
garment torso 4-2: on 6, off 3, covers torso
garment legs 4-2: on 6, off 3, covers legs
garment head 4-2: on 6, off 3, covers head
role R4-2: torso 4-2, legs 4-2, head 4-2
garment torso 4-3: on 6, off 3, covers torso
garment legs 4-3: on 6, off 3, covers legs
garment head 4-3: on 6, off 3, covers head
role R4-3: torso 4-3, legs 4-3, head 4-3
garment torso 4-4: on 6, off 3, covers torso
garment legs 4-4: on 6, off 3, covers legs
garment head 4-4: on 6, off 3, covers head
role R4-4: torso 4-4, legs 4-4, head 4-4
garment torso 5-0: on 6, off 3, covers torso
garment legs 5-0: on 6, off 3, covers legs
garment head 5-0: on 6, off 3, covers head
role R5-0: torso 5-0, legs 5-0, head 5-0
garment torso 5-1: on 6, off 3, covers torso
garment legs 5-1: on 6, off 3, covers legs
garment head 5-1: on 6, off 3, covers head
role R5-1: torso 5-1, legs 5-1, head 5-1
garment torso 5-2: on 6, off 3, covers torso
garment legs 5-2: on 6, off 3, covers legs
garment head 5-2: on 6, off 3, covers head
role R5-2: torso 5-2, legs 5-2, head 5-2
garment torso 5-3: on 6, off 3, covers torso
garment legs 5-3: on 6, off 3, covers legs
garment head 5-3: on 6, off 3, covers head
role R5-3: torso 5-3, legs 5-3, head 5-3
garment torso 5-4: on 6, off 3, covers torso
garment legs 5-4: on 6, off 3, covers legs
garment head 5-4: on 6, off 3, covers head
role R5-4: torso 5-4, legs 5-4, head 5-4
garment torso 6-0: on 6, off 3, covers torso
garment legs 6-0: on 6, off 3, covers legs
garment head 6-0: on 6, off 3, covers head
role R6-0: torso 6-0, legs 6-0, head 6-0
garment torso 6-1: on 6, off 3, covers torso
garment legs 6-1: on 6, off 3, covers legs
garment head 6-1: on 6, off 3, covers head
role R6-1: torso 6-1, legs 6-1, head 6-1
garment torso 6-2: on 6, off 3, covers torso
garment legs 6-2: on 6, off 3, covers legs
garment head 6-2: on 6, off 3, covers head
role R6-2: torso 6-2, legs 6-2, head 6-2
garment torso 6-3: on 6, off 3, covers torso
garment legs 6-3: on 6, off 3, covers legs
garment head 6-3: on 6, off 3, covers head
role R6-3: torso 6-3, legs 6-3, head 6-3
garment torso 6-4: on 6, off 3, covers torso
garment legs 6-4: on 6, off 3, covers legs
garment head 6-4: on 6, off 3, covers head
role R6-4: torso 6-4, legs 6-4, head 6-4
garment torso 7-0: on 6, off 3, covers torso
garment legs 7-0: on 6, off 3, covers legs
garment head 7-0: on 6, off 3, covers head
role R7-0: torso 7-0, legs 7-0, head 7-0
garment torso 7-1: on 6, off 3, covers torso
garment legs 7-1: on 6, off 3, covers legs
garment head 7-1: on 6, off 3, covers head
role R7-1: torso 7-1, legs 7-1, head 7-1
garment torso 7-2: on 6, off 3, covers torso
garment legs 7-2: on 6, off 3, covers legs
garment head 7-2: on 6, off 3, covers head
role R7-2: torso 7-2, legs 7-2, head 7-2
garment torso 7-3: on 6, off 3, covers torso
garment legs 7-3: on 6, off 3, covers legs
garment head 7-3: on 6, off 3, covers head
role R7-3: torso 7-3, legs 7-3, head 7-3
garment torso 7-4: on 6, off 3, covers torso
garment legs 7-4: on 6, off 3, covers legs
garment head 7-4: on 6, off 3, covers head
role R7-4: torso 7-4, legs 7-4, head 7-4
garment torso 8-0: on 6, off 3, covers torso
garment legs 8-0: on 6, off 3, covers legs
garment head 8-0: on 6, off 3, covers head
role R8-0: torso 8-0, legs 8-0, head 8-0
garment torso 8-1: on 6, off 3, covers torso
garment legs 8-1: on 6, off 3, covers legs
garment head 8-1: on 6, off 3, covers head
role R8-1: torso 8-1, legs 8-1, head 8-1
garment torso 8-2: on 6, off 3, covers torso
garment legs 8-2: on 6, off 3, covers legs
garment head 8-2: on 6, off 3, covers head
role R8-2: torso 8-2, legs 8-2, head 8-2
garment torso 8-3: on 6, off 3, covers torso
garment legs 8-3: on 6, off 3, covers legs
garment head 8-3: on 6, off 3, covers head
role R8-3: torso 8-3, legs 8-3, head 8-3
garment torso 8-4: on 6, off 3, covers torso
garment legs 8-4: on 6, off 3, covers legs
garment head 8-4: on 6, off 3, covers head
role R8-4: torso 8-4, legs 8-4, head 8-4
garment torso 9-0: on 6, off 3, covers torso
garment legs 9-0: on 6, off 3, covers legs
garment head 9-0: on 6, off 3, covers head
role R9-0: torso 9-0, legs 9-0, head 9-0
garment torso 9-1: on 6, off 3, covers torso
garment legs 9-1: on 6, off 3, covers legs
garment head 9-1: on 6, off 3, covers head
role R9-1: torso 9-1, legs 9-1, head 9-1
garment torso 9-2: on 6, off 3, covers torso
garment legs 9-2: on 6, off 3, covers legs
garment head 9-2: on 6, off 3, covers head
role R9-2: torso 9-2, legs 9-2, head 9-2
garment torso 9-3: on 6, off 3, covers torso
garment legs 9-3: on 6, off 3, covers legs
garment head 9-3: on 6, off 3, covers head
role R9-3: torso 9-3, legs 9-3, head 9-3
garment torso 9-4: on 6, off 3, covers torso
garment legs 9-4: on 6, off 3, covers legs
garment head 9-4: on 6, off 3, covers head
role R9-4: torso 9-4, legs 9-4, head 9-4
garment torso 10-0: on 6, off 3, covers torso
garment legs 10-0: on 6, off 3, covers legs
garment head 10-0: on 6, off 3, covers head
role R10-0: torso 10-0, legs 10-0, head 10-0
garment torso 10-1: on 6, off 3, covers torso
garment legs 10-1: on 6, off 3, covers legs
garment head 10-1: on 6, off 3, covers head
role R10-1: torso 10-1, legs 10-1, head 10-1
garment torso 10-2: on 6, off 3, covers torso
garment legs 10-2: on 6, off 3, covers legs
garment head 10-2: on 6, off 3, covers head
role R10-2: torso 10-2, legs 10-2, head 10-2
garment torso 10-3: on 6, off 3, covers torso
garment legs 10-3: on 6, off 3, covers legs
garment head 10-3: on 6, off 3, covers head
role R10-3: torso 10-3, legs 10-3, head 10-3
garment torso 10-4: on 6, off 3, covers torso
garment legs 10-4: on 6, off 3, covers legs
garment head 10-4: on 6, off 3, covers head
role R10-4: torso 10-4, legs 10-4, head 10-4
garment torso 11-0: on 6, off 3, covers torso
garment legs 11-0: on 6, off 3, covers legs
garment head 11-0: on 6, off 3, covers head
role R11-0: torso 11-0, legs 11-0, head 11-0
garment torso 11-1: on 6, off 3, covers torso
garment legs 11-1: on 6, off 3, covers legs
garment head 11-1: on 6, off 3, covers head
role R11-1: torso 11-1, legs 11-1, head 11-1
garment torso 11-2: on 6, off 3, covers torso
garment legs 11-2: on 6, off 3, covers legs
garment head 11-2: on 6, off 3, covers head
role R11-2: torso 11-2, legs 11-2, head 11-2
garment torso 11-3: on 6, off 3, covers torso
garment legs 11-3: on 6, off 3, covers legs
garment head 11-3: on 6, off 3, covers head
role R11-3: torso 11-3, legs 11-3, head 11-3
garment torso 11-4: on 6, off 3, covers torso
garment legs 11-4: on 6, off 3, covers legs
garment head 11-4: on 6, off 3, covers head
role R11-4: torso 11-4, legs 11-4, head 11-4
garment torso 12-0: on 6, off 3, covers torso
garment legs 12-0: on 6, off 3, covers legs
garment head 12-0: on 6, off 3, covers head
role R12-0: torso 12-0, legs 12-0, head 12-0
garment torso 12-1: on 6, off 3, covers torso
garment legs 12-1: on 6, off 3, covers legs
garment head 12-1: on 6, off 3, covers head
role R12-1: torso 12-1, legs 12-1, head 12-1
garment torso 12-2: on 6, off 3, covers torso
garment legs 12-2: on 6, off 3, covers legs
garment head 12-2: on 6, off 3, covers head
role R12-2: torso 12-2, legs 12-2, head 12-2
garment torso 12-3: on 6, off 3, covers torso
garment legs 12-3: on 6, off 3, covers legs
garment head 12-3: on 6, off 3, covers head
role R12-3: torso 12-3, legs 12-3, head 12-3
garment torso 12-4: on 6, off 3, covers torso
garment legs 12-4: on 6, off 3, covers legs
garment head 12-4: on 6, off 3, covers head
role R12-4: torso 12-4, legs 12-4, head 12-4
garment torso 13-0: on 6, off 3, covers torso
garment legs 13-0: on 6, off 3, covers legs
garment head 13-0: on 6, off 3, covers head
role R13-0: torso 13-0, legs 13-0, head 13-0
garment torso 13-1: on 6, off 3, covers torso
garment legs 13-1: on 6, off 3, covers legs
garment head 13-1: on 6, off 3, covers head
role R13-1: torso 13-1, legs 13-1, head 13-1
garment torso 13-2: on 6, off 3, covers torso
garment legs 13-2: on 6, off 3, covers legs
garment head 13-2: on 6, off 3, covers head
role R13-2: torso 13-2, legs 13-2, head 13-2
garment torso 13-3: on 6, off 3, covers torso
garment legs 13-3: on 6, off 3, covers legs
garment head 13-3: on 6, off 3, covers head
role R13-3: torso 13-3, legs 13-3, head 13-3
garment torso 13-4: on 6, off 3, covers torso
garment legs 13-4: on 6, off 3, covers legs
garment head 13-4: on 6, off 3, covers head
role R13-4: torso 13-4, legs 13-4, head 13-4
garment torso 14-0: on 6, off 3, covers torso
garment legs 14-0: on 6, off 3, covers legs
garment head 14-0: on 6, off 3, covers head
role R14-0: torso 14-0, legs 14-0, head 14-0
garment torso 14-1: on 6, off 3, covers torso
garment legs 14-1: on 6, off 3, covers legs
garment head 14-1: on 6, off 3, covers head
role R14-1: torso 14-1, legs 14-1, head 14-1
garment torso 14-2: on 6, off 3, covers torso
garment legs 14-2: on 6, off 3, covers legs
garment head 14-2: on 6, off 3, covers head
role R14-2: torso 14-2, legs 14-2, head 14-2
garment torso 14-3: on 6, off 3, covers torso
garment legs 14-3: on 6, off 3, covers legs
garment head 14-3: on 6, off 3, covers head
role R14-3: torso 14-3, legs 14-3, head 14-3
garment torso 14-4: on 6, off 3, covers torso
garment legs 14-4: on 6, off 3, covers legs
garment head 14-4: on 6, off 3, covers head
role R14-4: torso 14-4, legs 14-4, head 14-4
garment torso 15-0: on 6, off 3, covers torso
garment legs 15-0: on 6, off 3, covers legs
garment head 15-0: on 6, off 3, covers head
role R15-0: torso 15-0, legs 15-0, head 15-0
garment torso 15-1: on 6, off 3, covers torso
garment legs 15-1: on 6, off 3, covers legs
garment head 15-1: on 6, off 3, covers head
role R15-1: torso 15-1, legs 15-1, head 15-1
garment torso 15-2: on 6, off 3, covers torso
garment legs 15-2: on 6, off 3, covers legs
garment head 15-2: on 6, off 3, covers head
role R15-2: torso 15-2, legs 15-2, head 15-2
garment torso 15-3: on 6, off 3, covers torso
garment legs 15-3: on 6, off 3, covers legs
garment head 15-3: on 6, off 3, covers head
role R15-3: torso 15-3, legs 15-3, head 15-3
garment torso 15-4: on 6, off 3, covers torso
garment legs 15-4: on 6, off 3, covers legs
garment head 15-4: on 6, off 3, covers head
role R15-4: torso 15-4, legs 15-4, head 15-4
garment torso 16-0: on 6, off 3, covers torso
garment legs 16-0: on 6, off 3, covers legs
garment head 16-0: on 6, off 3, covers head
role R16-0: torso 16-0, legs 16-0, head 16-0
garment torso 16-1: on 6, off 3, covers torso
garment legs 16-1: on 6, off 3, covers legs
garment head 16-1: on 6, off 3, covers head
role R16-1: torso 16-1, legs 16-1, head 16-1
garment torso 16-2: on 6, off 3, covers torso
garment legs 16-2: on 6, off 3, covers legs
garment head 16-2: on 6, off 3, covers head
role R16-2: torso 16-2, legs 16-2, head 16-2
garment torso 16-3: on 6, off 3, covers torso
garment legs 16-3: on 6, off 3, covers legs
garment head 16-3: on 6, off 3, covers head
role R16-3: torso 16-3, legs 16-3, head 16-3
garment torso 16-4: on 6, off 3, covers torso
garment legs 16-4: on 6, off 3, covers legs
garment head 16-4: on 6, off 3, covers head
role R16-4: torso 16-4, legs 16-4, head 16-4
garment torso 17-0: on 6, off 3, covers torso
garment legs 17-0: on 6, off 3, covers legs
garment head 17-0: on 6, off 3, covers head
role R17-0: torso 17-0, legs 17-0, head 17-0
garment torso 17-1: on 6, off 3, covers torso
garment legs 17-1: on 6, off 3, covers legs
garment head 17-1: on 6, off 3, covers head
role R17-1: torso 17-1, legs 17-1, head 17-1
garment torso 17-2: on 6, off 3, covers torso
garment legs 17-2: on 6, off 3, covers legs
garment head 17-2: on 6, off 3, covers head
role R17-2: torso 17-2, legs 17-2, head 17-2
garment torso 17-3: on 6, off 3, covers torso
garment legs 17-3: on 6, off 3, covers legs
garment head 17-3: on 6, off 3, covers head
role R17-3: torso 17-3, legs 17-3, head 17-3
garment torso 17-4: on 6, off 3, covers torso
garment legs 17-4: on 6, off 3, covers legs
garment head 17-4: on 6, off 3, covers head
role R17-4: torso 17-4, legs 17-4, head 17-4
garment torso 18-0: on 6, off 3, covers torso
garment legs 18-0: on 6, off 3, covers legs
garment head 18-0: on 6, off 3, covers head
role R18-0: torso 18-0, legs 18-0, head 18-0
garment torso 18-1: on 6, off 3, covers torso
garment legs 18-1: on 6, off 3, covers legs
garment head 18-1: on 6, off 3, covers head
role R18-1: torso 18-1, legs 18-1, head 18-1
garment torso 18-2: on 6, off 3, covers torso
garment legs 18-2: on 6, off 3, covers legs
garment head 18-2: on 6, off 3, covers head
role R18-2: torso 18-2, legs 18-2, head 18-2
garment torso 18-3: on 6, off 3, covers torso
garment legs 18-3: on 6, off 3, covers legs
garment head 18-3: on 6, off 3, covers head
role R18-3: torso 18-3, legs 18-3, head 18-3
garment torso 18-4: on 6, off 3, covers torso
garment legs 18-4: on 6, off 3, covers legs
garment head 18-4: on 6, off 3, covers head
role R18-4: torso 18-4, legs 18-4, head 18-4
garment torso 19-0: on 6, off 3, covers torso
garment legs 19-0: on 6, off 3, covers legs
garment head 19-0: on 6, off 3, covers head
role R19-0: torso 19-0, legs 19-0, head 19-0
garment torso 19-1: on 6, off 3, covers torso
garment legs 19-1: on 6, off 3, covers legs
garment head 19-1: on 6, off 3, covers head
role R19-1: torso 19-1, legs 19-1, head 19-1
garment torso 19-2: on 6, off 3, covers torso
garment legs 19-2: on 6, off 3, covers legs
garment head 19-2: on 6, off 3, covers head
role R19-2: torso 19-2, legs 19-2, head 19-2
garment torso 19-3: on 6, off 3, covers torso
garment legs 19-3: on 6, off 3, covers legs
garment head 19-3: on 6, off 3, covers head
role R19-3: torso 19-3, legs 19-3, head 19-3
garment torso 19-4: on 6, off 3, covers torso
garment legs 19-4: on 6, off 3, covers legs
garment head 19-4: on 6, off 3, covers head
role R19-4: torso 19-4, legs 19-4, head 19-4
garment torso 20-0: on 6, off 3, covers torso
garment legs 20-0: on 6, off 3, covers legs
garment head 20-0: on 6, off 3, covers head
role R20-0: torso 20-0, legs 20-0, head 20-0
garment torso 20-1: on 6, off 3, covers torso
garment legs 20-1: on 6, off 3, covers legs
garment head 20-1: on 6, off 3, covers head
role R20-1: torso 20-1, legs 20-1, head 20-1
garment torso 20-2: on 6, off 3, covers torso
garment legs 20-2: on 6, off 3, covers legs
garment head 20-2: on 6, off 3, covers head
role R20-2: torso 20-2, legs 20-2, head 20-2
garment torso 20-3: on 6, off 3, covers torso
garment legs 20-3: on 6, off 3, covers legs
garment head 20-3: on 6, off 3, covers head
role R20-3: torso 20-3, legs 20-3, head 20-3
garment torso 20-4: on 6, off 3, covers torso
garment legs 20-4: on 6, off 3, covers legs
garment head 20-4: on 6, off 3, covers head
role R20-4: torso 20-4, legs 20-4, head 20-4
garment torso 21-0: on 6, off 3, covers torso
garment legs 21-0: on 6, off 3, covers legs
garment head 21-0: on 6, off 3, covers head
role R21-0: torso 21-0, legs 21-0, head 21-0
garment torso 21-1: on 6, off 3, covers torso
garment legs 21-1: on 6, off 3, covers legs
garment head 21-1: on 6, off 3, covers head
role R21-1: torso 21-1, legs 21-1, head 21-1
garment torso 21-2: on 6, off 3, covers torso
garment legs 21-2: on 6, off 3, covers legs
garment head 21-2: on 6, off 3, covers head
role R21-2: torso 21-2, legs 21-2, head 21-2
garment torso 21-3: on 6, off 3, covers torso
garment legs 21-3: on 6, off 3, covers legs
garment head 21-3: on 6, off 3, covers head
role R21-3: torso 21-3, legs 21-3, head 21-3
garment torso 21-4: on 6, off 3, covers torso
garment legs 21-4: on 6, off 3, covers legs
garment head 21-4: on 6, off 3, covers head
role R21-4: torso 21-4, legs 21-4, head 21-4
garment torso 22-0: on 6, off 3, covers torso
garment legs 22-0: on 6, off 3, covers legs
garment head 22-0: on 6, off 3, covers head
role R22-0: torso 22-0, legs 22-0, head 22-0
garment torso 22-1: on 6, off 3, covers torso
garment legs 22-1: on 6, off 3, covers legs
garment head 22-1: on 6, off 3, covers head
role R22-1: torso 22-1, legs 22-1, head 22-1
garment torso 22-2: on 6, off 3, covers torso
garment legs 22-2: on 6, off 3, covers legs
garment head 22-2: on 6, off 3, covers head
role R22-2: torso 22-2, legs 22-2, head 22-2
garment torso 22-3: on 6, off 3, covers torso
garment legs 22-3: on 6, off 3, covers legs
garment head 22-3: on 6, off 3, covers head
role R22-3: torso 22-3, legs 22-3, head 22-3
garment torso 22-4: on 6, off 3, covers torso
garment legs 22-4: on 6, off 3, covers legs
garment head 22-4: on 6, off 3, covers head
role R22-4: torso 22-4, legs 22-4, head 22-4
garment torso 23-0: on 6, off 3, covers torso
garment legs 23-0: on 6, off 3, covers legs
garment head 23-0: on 6, off 3, covers head
role R23-0: torso 23-0, legs 23-0, head 23-0
garment torso 23-1: on 6, off 3, covers torso
garment legs 23-1: on 6, off 3, covers legs
garment head 23-1: on 6, off 3, covers head
role R23-1: torso 23-1, legs 23-1, head 23-1
garment torso 23-2: on 6, off 3, covers torso
garment legs 23-2: on 6, off 3, covers legs
garment head 23-2: on 6, off 3, covers head
role R23-2: torso 23-2, legs 23-2, head 23-2
garment torso 23-3: on 6, off 3, covers torso
garment legs 23-3: on 6, off 3, covers legs
garment head 23-3: on 6, off 3, covers head
role R23-3: torso 23-3, legs 23-3, head 23-3
garment torso 23-4: on 6, off 3, covers torso
garment legs 23-4: on 6, off 3, covers legs
garment head 23-4: on 6, off 3, covers head
role R23-4: torso 23-4, legs 23-4, head 23-4
garment torso 24-0: on 6, off 3, covers torso
garment legs 24-0: on 6, off 3, covers legs
garment head 24-0: on 6, off 3, covers head
role R24-0: torso 24-0, legs 24-0, head 24-0
garment torso 24-1: on 6, off 3, covers torso
garment legs 24-1: on 6, off 3, covers legs
garment head 24-1: on 6, off 3, covers head
role R24-1: torso 24-1, legs 24-1, head 24-1
garment torso 24-2: on 6, off 3, covers torso
garment legs 24-2: on 6, off 3, covers legs
garment head 24-2: on 6, off 3, covers head
role R24-2: torso 24-2, legs 24-2, head 24-2
garment torso 24-3: on 6, off 3, covers torso
garment legs 24-3: on 6, off 3, covers legs
garment head 24-3: on 6, off 3, covers head
role R24-3: torso 24-3, legs 24-3, head 24-3
garment torso 24-4: on 6, off 3, covers torso
garment legs 24-4: on 6, off 3, covers legs
garment head 24-4: on 6, off 3, covers head
role R24-4: torso 24-4, legs 24-4, head 24-4
actor Actor0
  plays R0-0: enters 0:17 Left, exits 3:42 Right
  plays R0-1: enters 6:12 Right, exits 9:18 Right
  plays R0-2: enters 16:21 Left, exits 18:58 Left
  plays R0-3: enters 24:37 Right, exits 25:44 Right
  plays R0-4: enters 32:25 Left, exits 36:40 Arch
actor Actor1
  plays R1-0: enters 0:34 Left, exits 4:38 Arch
  plays R1-1: enters 7:00 Right, exits 11:50 Left
  plays R1-2: enters 13:31 Arch, exits 14:37 Arch
  plays R1-3: enters 16:11 Right, exits 20:56 Arch
  plays R1-4: enters 24:16 Arch, exits 27:04 Left
actor Actor2
  plays R2-0: enters 0:28 Right, exits 4:43 Right
  plays R2-1: enters 10:56 Right, exits 12:55 Left
  plays R2-2: enters 20:11 Right, exits 22:07 Right
  plays R2-3: enters 23:48 Arch, exits 26:34 Arch
  plays R2-4: enters 28:55 Arch, exits 30:42 Arch
actor Actor3
  plays R3-0: enters 0:15 Right, exits 4:25 Arch
  plays R3-1: enters 11:59 Right, exits 15:07 Arch
  plays R3-2: enters 22:20 Right, exits 24:08 Right
  plays R3-3: enters 30:38 Right, exits 35:23 Arch
  plays R3-4: enters 40:14 Left, exits 43:44 Right
actor Actor4
  plays R4-0: enters 1:35 Right, exits 5:59 Right
  plays R4-1: enters 13:09 Right, exits 14:53 Arch
  plays R4-2: enters 22:22 Arch, exits 26:40 Arch
  plays R4-3: enters 31:21 Right, exits 32:43 Arch
  plays R4-4: enters 38:33 Left, exits 40:00 Arch
actor Actor5
  plays R5-0: enters 0:47 Arch, exits 3:52 Left
  plays R5-1: enters 9:22 Right, exits 10:33 Arch
  plays R5-2: enters 17:17 Arch, exits 20:48 Right
  plays R5-3: enters 27:49 Left, exits 29:32 Arch
  plays R5-4: enters 32:58 Left, exits 34:01 Arch
actor Actor6
  plays R6-0: enters 0:29 Arch, exits 3:12 Right
  plays R6-1: enters 9:37 Right, exits 12:07 Right
  plays R6-2: enters 19:14 Arch, exits 22:34 Arch
  plays R6-3: enters 24:06 Arch, exits 26:44 Arch
  plays R6-4: enters 29:20 Arch, exits 32:32 Left
actor Actor7
  plays R7-0: enters 0:07 Right, exits 3:10 Arch
  plays R7-1: enters 9:23 Arch, exits 11:14 Right
  plays R7-2: enters 16:52 Right, exits 21:20 Right
  plays R7-3: enters 25:47 Arch, exits 26:47 Arch
  plays R7-4: enters 33:36 Arch, exits 37:57 Right
actor Actor8
  plays R8-0: enters 1:16 Left, exits 2:23 Arch
  plays R8-1: enters 5:23 Arch, exits 8:43 Left
  plays R8-2: enters 10:59 Arch, exits 15:23 Right
  plays R8-3: enters 17:09 Arch, exits 21:44 Left
  plays R8-4: enters 23:56 Left, exits 28:38 Right
actor Actor9
  plays R9-0: enters 1:36 Right, exits 5:49 Left
  plays R9-1: enters 9:36 Arch, exits 11:04 Left
  plays R9-2: enters 15:30 Left, exits 17:44 Left
  plays R9-3: enters 20:35 Arch, exits 22:40 Left
  plays R9-4: enters 29:46 Arch, exits 31:55 Arch
actor Actor10
  plays R10-0: enters 0:58 Right, exits 4:57 Right
  plays R10-1: enters 10:29 Left, exits 11:58 Right
  plays R10-2: enters 16:45 Right, exits 19:12 Left
  plays R10-3: enters 22:54 Right, exits 24:21 Arch
  plays R10-4: enters 30:12 Arch, exits 32:05 Right
actor Actor11
  plays R11-0: enters 0:28 Right, exits 1:32 Left
  plays R11-1: enters 3:20 Left, exits 7:24 Right
  plays R11-2: enters 14:54 Arch, exits 18:03 Right
  plays R11-3: enters 24:11 Left, exits 28:44 Arch
  plays R11-4: enters 37:02 Arch, exits 40:59 Right
actor Actor12
  plays R12-0: enters 1:07 Left, exits 4:53 Right
  plays R12-1: enters 12:08 Right, exits 15:35 Arch
  plays R12-2: enters 22:28 Left, exits 25:17 Arch
  plays R12-3: enters 29:19 Left, exits 30:51 Left
  plays R12-4: enters 34:57 Left, exits 36:15 Right
actor Actor13
  plays R13-0: enters 1:35 Right, exits 3:15 Arch
  plays R13-1: enters 6:54 Left, exits 8:27 Arch
  plays R13-2: enters 10:16 Left, exits 13:47 Arch
  plays R13-3: enters 19:12 Arch, exits 20:55 Arch
  plays R13-4: enters 26:45 Right, exits 27:54 Left
actor Actor14
  plays R14-0: enters 0:12 Arch, exits 2:04 Arch
  plays R14-1: enters 7:15 Left, exits 10:46 Right
  plays R14-2: enters 13:09 Right, exits 16:59 Right
  plays R14-3: enters 22:47 Left, exits 25:54 Right
  plays R14-4: enters 32:37 Right, exits 37:20 Right
actor Actor15
  plays R15-0: enters 0:20 Right, exits 2:11 Arch
  plays R15-1: enters 10:21 Right, exits 11:55 Right
  plays R15-2: enters 15:14 Arch, exits 17:22 Left
  plays R15-3: enters 22:06 Arch, exits 27:04 Right
  plays R15-4: enters 34:25 Right, exits 37:41 Arch
actor Actor16
  plays R16-0: enters 0:08 Left, exits 4:13 Left
  plays R16-1: enters 6:51 Left, exits 8:34 Arch
  plays R16-2: enters 11:53 Right, exits 14:01 Arch
  plays R16-3: enters 19:50 Right, exits 24:25 Right
  plays R16-4: enters 28:48 Left, exits 31:15 Right
actor Actor17
  plays R17-0: enters 1:51 Arch, exits 5:25 Right
  plays R17-1: enters 8:04 Arch, exits 11:32 Left
  plays R17-2: enters 15:46 Right, exits 16:56 Left
  plays R17-3: enters 21:40 Left, exits 26:21 Left
  plays R17-4: enters 30:45 Arch, exits 32:14 Arch
actor Actor18
  plays R18-0: enters 1:58 Left, exits 4:34 Arch
  plays R18-1: enters 10:45 Arch, exits 12:42 Left
  plays R18-2: enters 16:28 Right, exits 19:01 Arch
  plays R18-3: enters 25:04 Left, exits 30:00 Right
  plays R18-4: enters 33:51 Left, exits 35:18 Right
actor Actor19
  plays R19-0: enters 1:18 Left, exits 5:09 Left
  plays R19-1: enters 10:10 Left, exits 11:39 Left
  plays R19-2: enters 15:11 Arch, exits 19:32 Right
  plays R19-3: enters 22:24 Right, exits 23:53 Left
  plays R19-4: enters 31:11 Left, exits 33:12 Arch
actor Actor20
  plays R20-0: enters 0:55 Right, exits 5:48 Arch
  plays R20-1: enters 9:48 Right, exits 13:08 Arch
  plays R20-2: enters 18:42 Left, exits 21:02 Left
  plays R20-3: enters 28:05 Left, exits 30:26 Left
  plays R20-4: enters 32:01 Right, exits 36:22 Arch
actor Actor21
  plays R21-0: enters 0:40 Right, exits 3:35 Right
  plays R21-1: enters 8:29 Left, exits 9:45 Right
  plays R21-2: enters 16:22 Left, exits 19:18 Right
  plays R21-3: enters 22:38 Arch, exits 26:58 Arch
  plays R21-4: enters 34:20 Arch, exits 37:20 Right
actor Actor22
  plays R22-0: enters 0:23 Left, exits 3:41 Right
  plays R22-1: enters 6:52 Right, exits 8:55 Left
  plays R22-2: enters 12:48 Right, exits 14:10 Left
  plays R22-3: enters 21:13 Arch, exits 24:40 Right
  plays R22-4: enters 28:06 Right, exits 30:45 Left
actor Actor23
  plays R23-0: enters 0:23 Arch, exits 2:44 Right
  plays R23-1: enters 6:19 Left, exits 8:44 Arch
  plays R23-2: enters 15:27 Arch, exits 18:55 Left
  plays R23-3: enters 22:30 Left, exits 24:26 Left
  plays R23-4: enters 29:21 Right, exits 30:39 Arch
actor Actor24
  plays R24-0: enters 1:33 Left, exits 2:52 Arch
  plays R24-1: enters 4:27 Right, exits 6:41 Right
  plays R24-2: enters 12:11 Left, exits 16:51 Left
  plays R24-3: enters 22:37 Right, exits 26:56 Left
  plays R24-4: enters 32:46 Left, exits 36:36 Left
