stet 55 sha384:26ddffcae810c9e652173bd82c143449b901fbec22662ef3d37be99e9c436ea6b13803723d2f2c6d0cbd96cded67af8a

// All that this program may access. If its code needs more, stet check says what to add.
// The FOLDER of a survey or a plan is $1, and so is the PLAN of an apply, whose FOLDER is $2.
limits src/main.stet
  may read $1
  may edit $2, $--undo
  only src/scan, src/record, src/moves may use files.read
  only src/record, src/moves may use files except files.read
