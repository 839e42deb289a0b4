// Scenes in which a member signs a protest, and so is recused.
import tasks
import server/scenarios { kill, power_loss, start }
import ../helpers {
  all_five, begin_vote, events, everyone, everyone_but_ed, oak_board, reconnect, result, send,
  sign_in, status, status_lines, times_in_minutes, vote,
}
import ../main { with_server }

with scenarios

// Who has recused from Z-1, who has signed against it, and how its protest stands.
fn sides() -> List<Text> { status_lines(["recused", "signers", "protest"]) }

const valid_protest = "protest Z-1 valid area=2500/12500 needs>=1/5"
const no_protest = "protest Z-1 short area=0/12500 needs>=1/5"

test "a member who is away is recused by their signature, and stays so when it's taken back" {
  with_server(oak_board, () => {
    sign_in(everyone_but_ed)
    expect send("kim", "PROTEST Z-1 ed") == "OK"
    if each(true, false) { kill() } else { power_loss() }
    start([])
    reconnect(everyone_but_ed)
    sign_in(["ed"])
    expect sides() == ["recused ed", "signers ed", valid_protest]
    expect send("kim", "RETRACT Z-1 ed") == "OK"
    expect sides() == ["recused ed", "signers -", no_protest]
    expect send("ed", "RECUSE Z-1") == "ERR recused"
    expect send("kim", "PROTEST Z-1 ed") == "OK"
    expect times_in_minutes("recused Z-1 ed") == 1
  })
}

test "whatever fails, a member's signature and their recusal are kept or lost together" {
  with_server(oak_board, () => {
    begin_vote(all_five)
    vote("aye", ["ann", "bo", "cy"])
    vote("nay", ["di", "ed"])
    _ = events("kim")
    (reply, heard) = simulate(() => (send("kim", "PROTEST Z-1 ed"), events("kim")))

    reconnect(everyone)
    is_kept = sides() == ["recused ed", "signers ed", valid_protest]
    expect is_kept or sides() == ["recused -", "signers -", no_protest]
    expect is_kept or (reply != "OK" and not heard.has("signed Z-1 ed"))
    expect not (is_kept and reply == "ERR not_saved")
    for line in ["signed Z-1 ed", "recused Z-1 ed"] {
      expect times_in_minutes(line) == if is_kept { 1 } else { 0 }
    }

    expect send("ann", "CLOSE") == "OK"
    expect result().contains(if is_kept { " 3-1-0 needs>=3/4 " } else { " 3-2-0 needs>1/2 " })
  })
}

test "a signature that races its owner's ballot and the close never gives them both" {
  with_server(oak_board, () => {
    begin_vote(all_five)
    vote("aye", ["ann", "bo", "cy"])
    vote("nay", ["di"])
    lines = [("kim", "PROTEST Z-1 ed"), ("ed", "VOTE 1 nay"), ("ann", "CLOSE")]
    replies = simulate(only: [], () => tasks.map(lines, ((name, line)) => send(name, line)))
    if replies[2] == "ERR waiting" { expect send("ann", "CLOSE") == "OK" }
    expect (replies[0], result().cut_text(" aye=").0) is (
      "OK",
      "result 1 Z-1 motion carried 3-1-0 needs>=3/4",
    ) | ("ERR decided", "result 1 Z-1 motion carried 3-2-0 needs>1/2")
  })
}

test "a member who recuses just as their signature is filed is recused once" {
  with_server(oak_board, () => {
    sign_in(everyone)
    (signing, recusal) = simulate(
      only: [],
      () => tasks.all(() => send("kim", "PROTEST Z-1 ed"), () => send("ed", "RECUSE Z-1")),
    )
    expect signing == "OK" and recusal is "OK" | "ERR recused"
    expect sides() == ["recused ed", "signers ed", valid_protest]
    expect times_in_minutes("recused Z-1 ed") == 1
  })
}

// The last build before a signature recused its signer saved this, on `oak_board`. Kim has filed
// Ed's signature against Z-1.
const old_signature = embed "../../test/old_signature/"

test "a member's signature that an old build filed doesn't recuse them" {
  with_server(oak_board, old_signature, () => {
    sign_in(everyone)
    expect sides() == ["recused -", "signers ed", valid_protest]
    expect send("kim", "PROTEST Z-1 ed") == "ERR already_signed"
    expect send("ann", "CALL Z-1") == "OK"
    expect status("kim").has("recused -")
  })
}
