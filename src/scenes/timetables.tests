// A planner's sessions, each of which builds a timetable from an empty store.
import server/scenarios { CommandResult, run_command }
import ../main { failed, printed, with_store }
import ./loads { line_forms }

test "a planner puts the express ahead of the freight, until a link undoes it" with scenarios {
  with_store(() => {
    expect run_command("plan init") == CommandResult {}
    timetable = """
      add shunt
      add freight
      add local
      add parcels
      add express
      add night mail
      link shunt -> freight
      link shunt -> local
      link shunt -> express
      link freight -> night mail
      link express -> night mail
      remove parcels
      """
    expect run_command("plan load", input: timetable)
      == printed("removed 1 movement, 0 constraints\nadded 6 movements, 5 constraints; refused 0\n")
    expect run_command("plan prefer express freight")
      == printed("moved from 5 to 2: express\nmoved from 2 to 5: freight\n")
    expect run_command("plan prefer express freight") == printed("already ahead: express\n")
    expect run_command("plan prefer parcels local")
      == failed(2, "there's no movement named \"parcels\"")
    expect run_command("plan scan")
      == printed("1 shunt\n2 express\n3 local\n5 freight\n6 night mail\n")

    moves = "moved from 5 to 2: freight\nmoved from 2 to 5: express\n"
    expect run_command("plan link freight express") == printed("added: freight -> express\n{moves}")
    expect run_command("plan check") == printed("ok: 5 movements, 6 constraints\n")
  })
}

test "a planner corrects a timetable, and exports what's left" with scenarios {
  with_store(() => {
    expect run_command("plan init") == CommandResult {}
    timetable = """
      add freight
      add local
      add express
      add night mail
      add shunt
      add parcels
      link local -> shunt
      link freight -> local
      link local -> express
      link freight -> express
      link express -> night mail
      link shunt -> parcels
      link freight -> parcels
      """
    expect run_command("plan load", input: timetable)
      == printed("added 6 movements, 7 constraints; refused 0\n")

    overtaking = """
      unlink freight -> express
      remove parcels
      link express -> freight
      remove ghost
      add relief
      """
    refusal = """
      refused: express -> freight would close the loop express -> freight -> local -> express
      not there: ghost
      nothing was saved; refused 1
      """
    expect run_command("plan load --strict", input: overtaking) == printed("{refusal}\n", 1)
    expect run_command("plan unlink freight express")
      == printed("removed: freight -> express\nstill forced: freight -> local -> express\n")

    removals = """
      removed: freight -> local
      removed: local -> express
      removed: local -> shunt
      removed from 2: local
      not there: ghost
      removed: shunt -> parcels
      removed from 5: shunt
      """
    expect run_command("plan remove local ghost shunt") == printed("{removals}\n")

    correction = """
      remove parcels
      unlink freight -> local
      add local
      link freight -> local
      link express -> local
      link night mail -> freight
      """
    summary = """
      not there: freight -> local
      removed 1 movement, 1 constraint
      added 1 movement, 3 constraints; refused 0
      """
    expect run_command("plan load", input: correction) == printed("{summary}\n")
    expect run_command("plan scan --from 2") == printed("3 night mail\n4 freight\n7 local\n")

    exported = """
      add express
      add night mail
      add freight
      add local
      link express -> night mail
      link express -> local
      link night mail -> freight
      link freight -> local
      """
    expect run_command("plan export") == printed("{exported}\n")
  })
}

test "a planner links a junction's departures and then its arrivals" with scenarios {
  with_store(() => {
    expect run_command("plan init") == CommandResult {}
    timetable = """
      add junction
      add in1
      add in2
      add in3
      add out1
      add out2
      add out3
      link junction -> out1
      link junction -> out2
      link junction -> out3
      link in1 -> junction
      link in2 -> junction
      link in3 -> junction
      add late
      link late -> junction
      """
    expect run_command("plan load", input: timetable)
      == printed("added 8 movements, 7 constraints; refused 0\n")
    expect run_command("plan scan")
      == printed("1 in1\n2 in2\n3 in3\n4 late\n5 junction\n6 out1\n7 out2\n8 out3\n")

    reply = """
      refused: out1 -> junction would close the loop out1 -> junction -> out1
      removed 0 movements, 1 constraint
      added 0 movements, 0 constraints; refused 1
      """
    expect run_command("plan load", input: "link out1 -> junction\nunlink junction -> out1\n")
      == printed("{reply}\n", 1)
    expect run_command("plan link in1 junction") == printed("already there: in1 -> junction\n")

    refusal = "refused: out2 -> in1 would close the loop out2 -> in1 -> junction -> out2\n"
    expect run_command("plan load --strict", input: "add relief\nlink out2 -> in1\n")
      == printed("{refusal}nothing was saved; refused 1\n", 1)
    expect run_command("plan remove relief") == printed("not there: relief\n")

    arrivals = "in1 -> junction\nin2 -> junction\nin3 -> junction\nlate -> junction\n"
    expect run_command("plan links junction")
      == printed("{arrivals}junction -> out2\njunction -> out3\n")
  })
}

test "a planner loads a file from Windows, and uses names with a # or a dash" with scenarios {
  with_store(() => {
    expect run_command("plan init") == CommandResult {}
    timetable = """
      # Friday
      add freight
      add local

      add express
      add relief # 2
      link express -> freight
      link freight -> local
      link local -> relief # 2
      link freight -> relief # 2
      """
    expect run_command("plan load", input: "\u{feff}{timetable.replace("\n", "\r\n")}")
      == printed("added 4 movements, 4 constraints; refused 0\n")
    expect run_command("plan load", input: "add shunt\nlink shunt express\n")
      == failed(2, "line 2: expected {line_forms}; nothing was saved")
    expect run_command("plan add -- -parcels freight shunt")
      == printed("5 -parcels\n2 freight\n6 shunt\n")

    expect run_command("plan forces express 'relief # 2'")
      == printed("yes: express -> freight -> relief # 2\n")
    shown = "local -> express -> freight -> local"
    expect run_command("plan why local express")
      == printed("refused: local -> express would close the loop {shown}\n", 1)
    expect run_command("plan prefer shunt freight")
      == printed("refused: trading shunt and freight would break freight -> local\n", 1)
  })
}
