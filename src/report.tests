import ./runs { after_script }

// The report's rows after a script, without the versions' names, and with single spaces.
fn rows_after(commands: Str) -> List<Text> {
  report(after_script(commands)).lines()[2..].map(line => line.words().list()[1..].join(" "))
}

test rows_after {
  ""                                         => []
  "upload a 1 s; upload a 2 s; upload a 3 s stop-after=3; settle" => [
    "gone 0 of 6 - ......",
    "readable 6 of 6 2 fragments or 2 nodes ######",
    "partial 3 of 6 - ###...",
  ]
  "upload a 1 s; settle; crash 0"            => ["readable 5 of 6 1 fragment or 1 node x#####"]
  "upload a 1 s; settle; crash 0 1 2"        => ["out of reach 3 of 6 - xxx###"]
  "upload a 1 s; settle; wipe 0 1 2; settle" => ["partial 3 of 6 - ...###"]
  "upload a 1 s; settle; partition 0 1 2"    => ["out of reach 3 of 6 - xxx###"]
  "upload a 1 s; settle; partition 0 1 2 3"  => ["readable behind the cut 4 of 6 0 fragments or 0 nodes ####xx"]
  "crash 0 2; upload a 1 s; settle"          => ["readable 6 of 6 2 fragments or 1 node .#.### 0 2 on node 6"]
}

test "a version that's readable on both sides of a cut has the counts of the main side" {
  expect rows_after("cluster data=1 parity=3; upload a 1 s; settle; partition 0 1 2")
    == ["readable 1 of 4 0 fragments or 0 nodes xxx#"]
}

test "a repeated upload that parks a second copy takes nothing from a margin" {
  expect rows_after("crash 0 1; upload a 1 s; settle; crash 7; upload a 1 s; settle; restart 7")
    == ["readable 6 of 6 2 fragments or 2 nodes ..#### 0 1 on node 6, 1 on node 7"]
}

// Nodes 7 and 8 have heard that fragments 1 and 2 are home, and will release them at the next tick.
fn rows_as_parked_copies_are_released(commands: Str) -> List<Text> {
  outage = "cluster substitutes=4; crash 0 1 2 9; upload alps 1 kiruna; settle"
  rows_after("{outage}; restart 0 1 2; wait 80; {commands}")
}

test rows_as_parked_copies_are_released {
  ""                                   => ["readable 6 of 6 2 fragments or 2 nodes ###### 1 on node 7, 2 on node 8"]
  "wipe 0 1 2"                         => ["at risk 3 of 6 - ...### (1) on node 7, (2) on node 8"]
  "wipe 0 1 2; settle"                 => ["partial 3 of 6 - ...###"]
  "wipe 1"                             => ["readable 5 of 6 1 fragment or 1 node #.#### (1) on node 7, 2 on node 8"]
  "crash 0 1 2"                        => ["out of reach 3 of 6 - xxx### (1) on node 7, (2) on node 8"]
  "partition 1 2"                      => ["readable 4 of 6 0 fragments or 0 nodes #xx### (1) on node 7, (2) on node 8"]
  "partition 7"                        => ["readable 6 of 6 2 fragments or 2 nodes ###### (1) on node 7, 2 on node 8"]
  "wipe 0 1 2; crash 7 8; restart 7 8" => ["readable 5 of 6 1 fragment or 1 node ...### 1 on node 7, 2 on node 8"]
}

// Revision 1 is all parked, and its substitutes have heard of `sent` fragments of revision 2.
fn rows_as_parked_version_is_discarded(commands: Str, sent: Int = 3) -> List<Text> {
  outage = "cluster data=2 parity=1 substitutes=4; crash 0 1 2 6; upload a 1 s; settle; wait 5"
  newer = "partition 3 4 5; restart 0 1 2; upload a 2 s stop-after={sent}; wait 50; heal"
  rows = rows_after("{outage}; {newer}; wait 20; {commands}")
  rows.map(row => row.replace(" 0 on node 3, 1 on node 4, 2 on node 5", " parked"))
}

test rows_as_parked_version_is_discarded {
  "wipe 0"           => ["readable 3 of 3 0 fragments or 0 nodes ... parked", "readable 2 of 3 0 fragments or 0 nodes .##"]
  "wipe 0 1"         => ["at risk 3 of 3 - ... parked", "partial 1 of 3 - ..#"]
  "wipe 0 1; settle" => ["gone 0 of 3 - ...", "partial 1 of 3 - ..#"]
}

// While node 7 is down, every survey lasts as long as it can. These are nearly over.
fn rows_once_replacement_is_lost(commands: Str) -> List<Text> {
  replaced = "crash 7; upload a 1 s; wait 40; backup 0 1 2 3; upload a 2 s; wait 190"
  rows_after("{replaced}; wipe 0 1 2; {commands}")
}

test rows_once_replacement_is_lost {
  "restore 0 1 2 3"                            => ["readable 4 of 6 0 fragments or 0 nodes ####..", "partial 3 of 6 - ...###"]
  "restore 0 1 2 3; settle"                    => ["readable 6 of 6 2 fragments or 2 nodes ######", "partial 3 of 6 - ...###"]
  "restore 0 1 2 3; settle; restore 3; settle" => ["readable 6 of 6 2 fragments or 2 nodes ######", "partial 3 of 6 - ...###"]
  "wait 40; restore 0 1 2 3; settle"           => ["readable 6 of 6 2 fragments or 2 nodes ######", "partial 3 of 6 - ...###"]
}

// The homes that weren't wiped still hold revision 1, and are about to discard it.
fn row_of_version_restored_to_homes(commands: Str) -> Text {
  replaced = "crash 7; upload a 1 s; wait 40; backup 0 1 2 3 4 5; upload a 2 s; wait 100"
  rows_after("{replaced}; {commands}")[0]
}

test row_of_version_restored_to_homes {
  "wipe 0 1 2; restore 0 1 2"               => "at risk 6 of 6 - ######"
  "wipe 0 1 2; restore 0 1 2; settle"       => "partial 3 of 6 - ###..."
  "wipe 0 1 2; restore 0 1 2 3"             => "readable 6 of 6 0 fragments or 0 nodes ######"
  "wipe 0 1 2; restore 0 1 2 3 4"           => "readable 6 of 6 1 fragment or 1 node ######"
  "wipe 0 1 2; restore 0 1 2 3 4 5"         => "readable 6 of 6 2 fragments or 2 nodes ######"
  "wipe 0 1 2; restore 0 1 2 3 4 5; wait 9" => "readable 6 of 6 2 fragments or 2 nodes ######"
  "wipe 0; restore 0"                       => "readable 6 of 6 1 fragment or 1 node ######"
}

test "a restored copy counts in spite of its home's answer, until its wait is over" {
  released = "crash 0 7; upload a 1 s; wait 40; backup 6; restart 0; wait 190"
  expect rows_after("{released}; wipe 0 1 2; restore 6")
    == ["readable 4 of 6 0 fragments or 0 nodes ...### 0 on node 6"]
  expect rows_after("{released}; wipe 0 1 2; wait {each(0, 40)}; restore 6; settle")
    == ["readable 6 of 6 2 fragments or 2 nodes ######"]
  expect rows_after("{released}; restore 6; wait 20; wipe 0 1 2")
    == ["readable 4 of 6 0 fragments or 0 nodes ...### 0 on node 6"]
  expect rows_after("{released}; restore 6; wait 60; wipe 0 1 2")
    == ["at risk 3 of 6 - ...### (0) on node 6"]
}

// Node 6 is restored with fragment 5, and home 5 is about to discard its own copy. If they're out
// of step, node 6 asks that home again before it does.
fn row_of_version_restored_to_a_substitute(out_of_step: Bool, commands: Str) -> Text {
  released = "crash 5 7; upload a 1 s; wait 80; backup 0 1 2 6; restart 5; wait 20"
  reboot = if out_of_step { "crash 6; restart 6" } else { "" }
  replaced = "upload a 2 s; wait 75; wipe 0 1 2; restore 0 1 2 6"
  rows_after("{released}; {reboot}; {replaced}; {commands}")[0]
}

test row_of_version_restored_to_a_substitute {
  false, ""                         => "readable 6 of 6 0 fragments or 0 nodes ###### 5 on node 6"
  false, "settle"                   => "readable 6 of 6 2 fragments or 2 nodes ######"
  true, ""                          => "readable 6 of 6 0 fragments or 0 nodes ###### 5 on node 6"
  true, "settle"                    => "readable 6 of 6 2 fragments or 2 nodes ######"
  true, "settle; restore 6; settle" => "readable 6 of 6 2 fragments or 2 nodes ######"
}

// Home 1 answers for revision 2, and then discards it for revision 3, which home 0 has lost. On
// that answer, which is from after the restore, home 2 discards revision 1.
test "a restored version is at risk if it may be replaced by one that's at risk" {
  commands = [
    "cluster data=3 parity=0 substitutes=1; crash 3; upload a 1 s; wait 10; backup 1 2",
    "upload a 2 s; wait 24; backup 0; crash 2; restart 2; wait 42; upload a 3 s; wait 52",
    "wipe 0; crash 0; restore 0 1 2",
  ].join("; ")

  expect rows_after(commands)[0] == "at risk 2 of 3 - x##"
  expect rows_after("{commands}; wait 40; restart 0; settle")[0] == "partial 2 of 3 - ##."
}

// Once revision 2 is uploaded again, home 3 discards revision 1 for it, and homes 4 and 5 discard
// it for revision 3. Two losses are then too many.
test "a restored version is at risk while a partial one could be made whole and replace it" {
  homes = "0 1 2 3 4 5"
  backed_up = "crash 7; upload a 1 s; wait 40; backup {homes}"
  restored = "{backed_up}; upload a 2 s; upload a 3 s; wait 100; wipe 0 1 2; restore {homes}"
  revived = "upload a 2 s; wait 10; crash 3; restart 3; partition 0 1 2; wait 35; heal; wait 5"
  expect rows_after(restored)[0] == "at risk 6 of 6 - ######"
  expect rows_after("{restored}; {revived}; wipe 0 1; settle").all(row => row.contains("partial"))
  expect rows_after("{restored}; wait 21")[0] == "readable 6 of 6 2 fragments or 2 nodes ######"
}

const stale_answers: Str = embed "../examples/stale-answers.txt"

// Fragment 0 of revision 1 had gone home, and is wiped there.
test "the example of stale answers keeps its scene" {
  expect rows_after(stale_answers)
    == ["readable 2 of 3 0 fragments or 0 nodes ..# 1 on node 3", "partial 1 of 3 - ..#"]
}

test "a newer version that can't pass for fully stored takes nothing from a margin" {
  expect rows_as_parked_version_is_discarded("wipe 0 1", sent: 2)
    == ["readable 3 of 3 1 fragment or 1 node ... parked", "gone 0 of 3 - ..."]
}

test "a newer version behind a lasting cut takes nothing from a margin" {
  commands = "partition 0 1 t; upload a 1 s; upload a 2 t; settle; wait 20"
  expect rows_after(commands)[0]
    == "readable 6 of 6 2 fragments or 2 nodes ..#### 0 on node 6, 1 on node 7"
}

test "a newer version whose fragments were too recent to count takes nothing from a margin" {
  outage = "cluster data=2 parity=1 substitutes=4; crash 0 1 2 6; upload a 1 s; settle; wait 5"
  expect rows_after("{outage}; restart 0 1 2; upload a 2 s; wait 30; wipe 0 1")[0]
    == "readable 3 of 3 1 fragment or 1 node ... 0 on node 3, 1 on node 4, 2 on node 5"
}

test "a stand-in keeps its keeper when another home goes missing just after it's made" {
  outage = "crash 2; wait {each(40, 80)}; crash 0; settle"
  expect rows_after("cluster stand-in-after=200; upload a 1 s; wait 40; {outage}")
    == ["readable 6 of 6 2 fragments or 2 nodes x#x### 2 on node 6, 0 on node 7"]
}
