// Which names count as the same, and how an answer prints them.
import server/scenarios { CommandResult, run_command }
import ../main { check_refusal, with_tool }
import ./samples { ring }

// Matching names

test "a curly apostrophe or a typeset hyphen doesn't make a second style" with scenarios {
  (typed, pasted) = each(("warrior's pin", "warrior’s pin"), ("pin-1", "pin\u{2011}1"))
  with_tool(() => {
    expect run_command("count -", input: "grave,styles\nA,bead\nB,bead,{typed}\nC,{pasted}\n")
      == CommandResult { stdout: "1\n" }
  })
}

test "a name with two kinds of apostrophe or hyphen is printed as it first appears" with scenarios {
  input = "grave,styles\nA,‘Kent’ urn\nB,'Kent' urn,warrior's pin\nC,warrior’s pin,pin\u{2011}1\n"
    + "D,pin-1\n"
  stdout = """
    An ordering and its reversal count as one. Either end may be the older.

    position  grave  styles
           1  A      ‘Kent’ urn
           2  B      ‘Kent’ urn, warrior's pin
           3  C      warrior's pin, pin\u{2011}1
           4  D      pin\u{2011}1

    """
  with_tool(() => {
    expect run_command("order - 1", input: input) == CommandResult { stdout }
  })
}

test "a grid can't repeat a name with another apostrophe or hyphen" with scenarios {
  with_tool(() => {
    check_refusal(
      "grave,warrior's pin,warrior’s pin\nA,x,\nB,x,x\nC,,x\n",
      "line 1: style warrior’s pin already has a column",
    )
    check_refusal("grave,bead\nG-1,x\nG\u{2010}1,\n", "line 3: grave G\u{2010}1 already has a row")
  })
}

test "a grid's mark may be a typeset hyphen, and an en dash makes another name" with scenarios {
  input = "grave,a) pin-1,a) pin\u{2013}1\nA,x,\u{2011}\nB,x,x\nC,\u{2010},x\n"
  with_tool(() => {
    expect run_command("count -", input: input) == CommandResult { stdout: "1\n" }
  })
}

// Names on the command line

test "an option may name a grave or a style with either apostrophe or hyphen" with scenarios {
  input = "grave,style\nG-1,bead\nG-1,warrior’s pin\nG\u{2011}2,bead\nG-2,urn\nG-3,urn\nG-3,axe\n"
    + "G-4,axe\nG-4,warrior’s pin\n"
  stdout = """
    Positions are counted from the end nearer to G-4. Either end may be the older.

    grave  positions
    G-4    1
    G-3    2
    G\u{2011}2    3
    G-1    4

    Set aside 1 of 4 styles.

    style          reason  graves
    warrior’s pin  named   G-1, G-4

    """
  with_tool(() => {
    expect run_command("positions - --from G\u{2010}4 --without \"warrior's pin\"", input: input)
      == CommandResult { stdout }
  })
}

test "--without names a style whole, and it's matched as the table's names are" with scenarios {
  input = "grave;\u{e9}p\u{e9}e, long;long;urn\nA;x;x;\nB;x;;\n"
  stdout = """
    1

    Set aside 2 of 3 styles.

    style         reason  graves
    "\u{e9}p\u{e9}e, long"  named   A, B
    urn           named

    """
  name = each("\u{e9}p\u{e9}e, long", " e\u{301}p\u{e9}e,\u{a0} lo\u{ad}ng\t")
  with_tool(() => {
    expect run_command("count - --without ' urn' --without '{name}'", input: input)
      == CommandResult { stdout }
  })
}

test "positions names --from's grave as the table does, in quotes if need be" with scenarios {
  stdout = """
    Positions are counted from the end nearer to "Pit 3, north". Either end may be the older.

    grave           positions
    F               1-2
    "Pit 3, north"  1-2
    D               3
    C               4
    B               5
    A               6

    Set aside 1 of 5 styles.

    style  reason  graves
    comb   named   A, F

    """
  name = each("Pit 3, north", " Pit  3,\u{a0}north")
  with_tool(() => {
    expect run_command("positions - --without comb --from '{name}'", input: ring)
      == CommandResult { stdout }
  })
}

test "options may spell names with other spaces and accents, and columns line up" with scenarios {
  input =
    "grave,styles\n古墳群 1,bead,silver pin\nB,bead,axe\nC,axe,urn\nT\u{e9} 4,urn,silver pin\n"
  stdout = """
    Positions are counted from the end nearer to T\u{e9} 4. Either end may be the older.

    grave     positions
    T\u{e9} 4      1
    C         2
    B         3
    古墳群 1  4

    Set aside 1 of 4 styles.

    style       reason  graves
    silver pin  named   古墳群 1, T\u{e9} 4

    """
  options = "--without 'sil\u{ad}ver\u{a0}pin' --from 'Te\u{301}  4'"
  with_tool(() => {
    expect run_command("positions - {options}", input: input) == CommandResult { stdout }
  })
}

// Quoting names

test "order quotes a name that has a comma or begins with a quote" with scenarios {
  input = "grave;bead, blue;pin;\"\"\"Kent\"\" urn\"\nA;x;;\n[1023];x;x;\nPit 3, north;;x;x\n"
  stdout = """
    An ordering and its reversal count as one. Either end may be the older.

    position  grave           styles
           1  A               "bead, blue"
           2  [1023]          "bead, blue", pin
           3  "Pit 3, north"  pin, \"\"\"Kent"" urn"

    """
  with_tool(() => {
    expect run_command("order - 1", input: input) == CommandResult { stdout }
  })
}

test "positions quotes a name that has a comma, but not one that ends in a quote" with scenarios {
  input = "grave,styles\n\"Pit 3, north\",bead\nB,bead,pin\n\"cist 3\"\"\",pin\n"
  stdout = """
    Positions are counted from either end, since either may be the older.

    grave           positions
    "Pit 3, north"  1, 3
    B               2
    cist 3"         1, 3

    """
  with_tool(() => {
    expect run_command("positions -", input: input) == CommandResult { stdout }
  })
}

test "a conflict quotes names in its table and in its sentences" with scenarios {
  input = "grave;bead, blue;pin;urn\nPit 3, north;x;x;\nB;x;;x\nC;;x;x\n"
  stdout = """
    No ordering keeps these 3 styles together. Without any one of them, the others fit.

    style         graves
    "bead, blue"  "Pit 3, north", B
    pin           "Pit 3, north", C
    urn           B, C

    One of "Pit 3, north", B and C has to lie between the other two, but none can:
      "Pit 3, north" lacks what links B to C: urn
      B lacks what links "Pit 3, north" to C: pin
      C lacks what links "Pit 3, north" to B: "bead, blue"

    """
  with_tool(() => {
    expect run_command("tree -", input: input) == CommandResult { exit_code: 1, stdout }
  })
}

test "a grave that's named like a group is put in quotes" with scenarios {
  input = "grave,styles\n[may be shuffled],a\n[1023],a,b\n[may only be reversed],b\n"
  stdout = """
    3 graves, 2 styles, 1 ordering
    An ordering and its reversal count as one. Either end may be the older.

    [may only be reversed]
    ├── "[may be shuffled]"
    ├── [1023]
    └── "[may only be reversed]"

    """
  with_tool(() => {
    expect run_command("tree -", input: input) == CommandResult { stdout }
  })
}
