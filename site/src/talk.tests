import ./cards { Hand }
import ./council { Statement }
import ./helpers { fours, meeting, no_pledges, offer, past_night }

test "a mouse is silent until its turn, and then says the speed that it claimed" {
  (mouse, speed, night) = (each(Mouse.all), each(2..=6), each(1, 2))
  expect remark(meeting([], night: night), [], mouse) is none
  line = remark(meeting([speed; 5], night: night), [], mouse) else ""
  expect line.contains("{speed}")
}

test "a rival who votes for a liar brings up the lie" {
  lied = [past_night([4, 4, 2, 4, 4], :you)]
  closed = meeting([4; 5], no_pledges, [:you; 5], night: 2)
  expect remark(closed, lied, :nettle) == "You said 2 on night 1, and had 4. Off you go."
  expect remark(closed, lied, :sloe) == "You sold us a 4 as a 2. Time to settle up."
}

test "a rival who votes for a miser brings up the nights" {
  free_rides = List.filled(3, past_night([4; 5], :pip))
  expect remark(meeting([4; 5], no_pledges, [:you]), free_rides, :bramble)
    == "3 nights without helping? I'm sending you!"
}

test "a mouse who has just pledged isn't told that it hasn't" {
  free_rides = List.filled(2, past_night([4; 5], :pip))
  tonight = meeting([4; 5], [:pass, :pass, offer(:nettle, 6), :pass, :pass], [:you; 5])
  expect remark(tonight, free_rides, :nettle) == "It had better be you."
}

test "nights of losing pledges are held against a mouse who passes, but aren't called no pledge" {
  tokens = List.filled(2, report_of(:backed_a_loser))
  rivals = [Mouse.bramble, :pip, :nettle, :sloe]
  expect rivals.filter_map(rival => remark(council_with(:passed, :you), tokens, rival)) == [
    "2 nights without helping? I'm sending you!",
    "Maybe you could go, instead of pledging?",
    "No help from you for 2 nights. Off you go.",
    "One pays or one runs. I choose you.",
  ]

  expect remark(council_with(:backed_a_loser, :you), tokens, :nettle) == "It had better be you."
}

test "a rival who passes over a boaster says so" {
  tonight = meeting([4, 4, 6, 5, 4], [offer(:nettle, 2)])
  expect remark(tonight, [], :bramble) == "2 of my finest on Nettle!"
  expect remark(tonight, [past_night([4, 4, 6, 4, 4], :you)], :bramble)
    == "You fooled us before. 2 of my finest on Nettle!"
}

test "a liar whose cards stayed hidden doesn't confess" {
  report = past_night([6, 2, 4, 4, 4], :bramble)
  expect excuse(report, :bramble) == "I was rounding!"
  expect excuse(report, :pip) is none
}

test "a caller names the accused and its claim, and the accused answers with its speed" {
  (caller, accused, claimed) = (each(Mouse.all), each(Mouse.all), each(4, 6))
  if caller == accused { return }

  open = meeting([claimed; 5], no_pledges[..caller.seat()] + [Statement.call(accused)])
  challenge = remark(open, [], caller) else ""
  expect challenge.contains(accused.mention()) and challenge.contains("{claimed}")
  expect remark(open, [], accused) == retort_line(accused, claimed == 6, 4)
}

test "the accused's answer lasts until its next turn" {
  pledges = [Statement.pass, :pass, :call(each(Mouse.pip, Mouse.nettle)), :pass, :pass]
  open = meeting([4; 5], pledges)
  expect (remark(open, [], :pip) == "It really is 4. Sorry!") == pledges.has(:call(:pip))
  expect remark(open, [], :nettle) == "Not a crumb tonight."
  expect remark(meeting([4; 5], pledges, [:sloe; 2]), [], :pip) == "I vote for Sloe. Sorry!"
}

test "a voter brings up a lie that was called tonight" {
  closed = meeting([4, 4, 2, 4, 4], [:call(:you), :pass, :pass, :pass, :pass], [:you; 5])
  expect remark(closed, [], :nettle) == "You said 2 tonight, and had 4. Off you go."
}

test "the player's shout names its candidate, and the rivals' ballots stay as quiet as ever" {
  (candidate, line) = each(
    (Mouse.sloe, "Hear me, all of you! Send Sloe!"),
    (Mouse.you, "Hear me, all of you! Send ME!"),
  )

  var open = meeting([4; 5], no_pledges, [:sloe; 2])
  expect open.hear(:shout(candidate), fours)
  expect remark(open, [], :you) == line and remark(open, [], :pip) == "I vote for Sloe. Sorry!"
}

test "a mouse who was called and stayed home doesn't take credit for the run" {
  closed = meeting([4; 5], [:call(:pip), :pass, :pass, :pass, :pass], [:sloe; 5])
  expect excuse(Report(closed, :sloe, [3; 4], fours), :pip) is none
  expect excuse(Report(closed, :sloe, [0; 4], fours), :pip) == "I knew this would happen!"
}

// What the player did on one night.
type Conduct = passed | backed_the_runner | backed_a_loser | ran | ran_on_a_lie

fn council_with(conduct: Conduct, runner: Mouse) -> Council {
  said = match conduct {
    :backed_the_runner => offer(runner, 1)
    :backed_a_loser => offer(:sloe, 1)
    else => Statement.pass
  }

  meeting(
    [4, 4, if conduct == :ran_on_a_lie { 6 } else { 4 }, 4, 4],
    [:pass, :pass, said, :pass, :pass],
    [runner; 5],
  )
}

fn report_of(conduct: Conduct) -> Report {
  runner = if conduct is :ran | :ran_on_a_lie { Mouse.you } else { Mouse.pip }
  Report(council_with(conduct, runner), runner, [3, 3, 3, 3], [Hand { first: 2, second: 2 }; 5])
}

test "whatever a voter holds against its candidate is true" {
  past = [each(Conduct.all), each(Conduct.all), each(Conduct.all)]
  tonight = each(Conduct.passed, :backed_a_loser)
  is_liar = past.has(:ran_on_a_lie)
  is_miser = tonight == :passed and past[1..].all(conduct => conduct is :passed | :backed_a_loser)

  for rival in Mouse.all.filter(mouse => mouse != :you) {
    line = remark(council_with(tonight, :you), past.map(report_of), rival) else panic("it voted")
    expect ["lied", "fib", "said", "sold"].any(word => line.contains(word)) == is_liar
    expect ["help", "pledg", "crumb", "pays"].any(word => line.contains(word))
      == (is_miser and not is_liar)
  }
}
