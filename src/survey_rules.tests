import ./helpers { after, dive_of, run }

test "the store's rules refuse a survey from a diver who didn't return" {
  before = after("dive, e, w")
  var forged = copy before
  forged.survey = after("dive, e, w, surface").survey
  if each(false, true) { forged.dives.remove("Ann") }
  expect not surveys_only_on_return(before, forged)
}

type Forgery =
  | loses_a_chamber
  | adds_a_chamber
  | adds_a_passage
  | adds_a_line
  | drops_a_line
  | steals_credit

test "the store's rules refuse a return that does anything to the survey but add the slate" {
  var before = after("dive, e, s, w, e, n, w, surface")
  _ = run(edit before, "Bo", "dive, e, s, bridge e, w, n, w")
  var returned = copy before
  _ = run(edit returned, "Bo", "surface")
  expect surveys_only_on_return(before, returned) and surveys_every_return(before, returned)

  // The survey is made again, from what Ann and Bo are said to have brought.
  var anns = copy before.survey.chart, bos = dive_of(before, "Bo").slate
  unswum = Chamber.fork.passage(:south) else panic("the Slot is south of the Fork")
  match each(Forgery.all) {
    :loses_a_chamber => {
      anns.chambers.swap_remove(:larder)
      bos.chambers.swap_remove(:larder)
    }
    :adds_a_chamber => bos.chambers.add(:slot)
    :adds_a_passage => bos.passages.add(unswum)
    :adds_a_line => bos.lines.add(unswum)
    :drops_a_line => bos.lines = anns.lines
    :steals_credit => anns.chambers.swap_remove(:larder)
  }

  returned.survey = Survey()
  returned.survey.add(anns, "Ann")
  returned.survey.add(bos, "Bo")
  expect not surveys_only_on_return(before, returned)
}

test "the store's rules refuse a return that leaves the survey as it was" {
  before = after("dive, e, w")
  var returned = copy before
  _ = run(edit returned, "Ann", "surface")
  returned.survey = before.survey
  expect not surveys_every_return(before, returned)
}

test "the store's rules refuse a return that leaves out its exit, or adds a chamber that was felt" {
  var before = after("dive, e, s, e, e, e, e, fast n")
  before.world.silt.levels[:well] = 300
  _ = run(edit before, "Ann", "e", is_lucky: true)
  var returned = copy before
  _ = run(edit returned, "Ann", "surface")
  expect surveys_only_on_return(before, returned) and surveys_every_return(before, returned)

  var brought = dive_of(before).slate
  if each(false, true) { brought.chambers.extend([:well, :roots]) }
  returned.survey = Survey()
  returned.survey.add(brought, "Ann")
  expect not surveys_only_on_return(before, returned) and not surveys_every_return(before, returned)
}
