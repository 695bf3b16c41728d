title: Cinderella

# The floor plan, in metres across and down from the top left. The audience is at the bottom.
pace: 1.3
stage: 7 5.5, 19 11.5
scenery: 7 7.7, 7 5.5, 12.2 5.5
scenery: 13.8 5.5, 19 5.5, 19 7.7
scenery: 7 9.3, 7 11.5
scenery: 19 9.3, 19 11.5

door Left: 7 8.5
door Arch: 13 5.5
door Right: 19 8.5
station Left booth: 3 8.5
station Back rail: 13 2.2
station Right booth: 23 8.5
corner Back left: 4.5 3
corner Back right: 21.5 3

path: Left, Left booth, Back left, Back rail, Back right, Right booth, Right
path: Arch, Back rail

helper Sam
helper Jo

# Each garment is one item, so costumes that name the same one have to share it.
garment shift: on 6, off 4, covers torso, color white
garment rags: on 8, off 4, covers torso legs, color brown
garment apron: on 5, off 2, covers torso, color silver
garment clogs: on 4, off 2, covers feet, color brown
garment ball gown: on 22, off 9, covers torso legs, color blue
garment glass slippers: on 5, off 2, covers feet, color silver
garment tiara: on 4, off 2, covers head, color silver
garment veil: on 5, off 2, covers head, color white
garment white shirt: on 10, off 5, covers torso, color white
garment breeches: on 12, off 7, covers legs, color black
garment boots: on 9, off 6, covers feet, color black
garment doublet: on 12, off 6, covers torso, color purple
garment crown: on 3, off 2, covers head, color gold
garment red cloak: on 6, off 3, covers torso, color red
garment tabard: on 5, off 3, covers torso, color gold
garment feathered hat: on 3, off 2, covers head, color green
garment black dress: on 14, off 7, covers torso legs, color black
garment tall wig: on 8, off 3, covers head, color grey
garment star gown: on 16, off 8, covers torso legs, color teal
garment wings: on 9, off 5, covers torso, color pink
garment long gloves: on 8, off 4, covers hands, color white
garment petticoat: on 8, off 5, covers legs, color white
garment pink frock: on 13, off 6, covers torso legs, color pink
garment bonnet: on 4, off 2, covers head, color orange
garment mouse suit: on 15, off 8, covers torso legs, color grey
garment mouse ears: on 3, off 2, covers head, color pink
garment green frock: on 13, off 6, covers torso legs, color green
garment curly wig: on 7, off 3, covers head, color orange
garment hose: on 10, off 6, covers legs, color green
garment coachman's coat: on 9, off 4, covers torso, color orange
garment top hat: on 2, off 2, covers head, color black
garment tunic: on 7, off 4, covers torso, color blue
garment trousers: on 9, off 6, covers legs, color brown
garment ermine robe: on 10, off 5, covers torso legs, color white

# Costumes, from the innermost layer out.
role Cinders: shift, rags, apron, clogs
role Princess: shift, ball gown, glass slippers, tiara
role Bride: shift, ball gown, glass slippers, veil, crown
role Woodcutter: white shirt, breeches, boots, feathered hat
role Prince: white shirt, breeches, boots, doublet, red cloak
role Groom: white shirt, breeches, boots, doublet, top hat
role Stepmother: black dress, tall wig
role Godmother: star gown, wings, long gloves
role Queen: star gown, long gloves, tall wig, red cloak
role Drizella: petticoat, pink frock, bonnet
role Mouse: mouse suit, mouse ears
role Duchess: petticoat, pink frock, long gloves, tall wig
role Anastasia: hose, green frock, curly wig
role Coachman: hose, coachman's coat, top hat
role Footman: hose, tabard, curly wig
role Narrator: trousers, tunic
role Herald: trousers, tunic, tabard, feathered hat
role King: trousers, tunic, ermine robe, crown
role Cook: trousers, tunic, apron, bonnet
role Bishop: trousers, tunic, ermine robe

actor Ada
  plays Cinders: enters 0:20 Left, exits 5:00 Arch
  plays Princess: enters 5:40 Arch, exits 9:00 Right
  plays Cinders: enters 10:05 Left, exits 12:30 Left
  plays Bride: enters 13:40 Arch, exits 15:00 Arch

actor Ben
  plays Woodcutter: enters 0:30 Right, exits 1:20 Right
  plays Prince: enters 6:50 Right, exits 9:30 Left
  plays Prince: enters 11:10 Right, exits 12:30 Right
  plays Groom: enters 13:30 Right, exits 15:00 Arch

actor Cleo
  plays Stepmother: enters 1:00 Arch, exits 3:00 Left
  plays Godmother: enters 4:05 Left, exits 6:20 Left
  plays Stepmother: enters 10:30 Arch, exits 12:00 Left
  plays Queen: enters 14:00 Left, exits 15:00 Left

actor Dev
  plays Drizella: enters 1:10 Right, exits 3:10 Right
  plays Mouse: enters 4:20 Right, exits 6:10 Right
  plays Duchess: enters 7:45 Right, exits 9:20 Right
  plays Drizella: enters 10:30 Right, exits 12:20 Right

actor Esme
  plays Anastasia: enters 1:10 Left, exits 3:10 Arch
  plays Coachman: enters 5:20 Left, exits 6:30 Arch
  plays Footman: enters 7:25 Arch, exits 9:40 Arch
  plays Anastasia: enters 10:30 Left, exits 12:20 Arch

actor Finn
  plays Narrator: enters 0:00 Arch, exits 0:50 Left
  plays Herald: enters 2:10 Left, exits 2:50 Right
  plays King: enters 6:40 Left, exits 8:10 Left
  plays Cook: enters 8:40 Left, exits 9:10 Left
  plays Herald: enters 11:10 Right, exits 12:30 Right
  plays Bishop: enters 13:20 Left, exits 15:00 Right
