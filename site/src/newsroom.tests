import random
import test_tabs { BrowserTab, css, wait }
import ./picture/tubes { tubes }
import ./reader {
  invitation, notice, open_paper, open_still, request, save_elsewhere, sign_reads, step_through,
  text_of,
}
import ./rules/chronicle { Chronicle, Issue, after_nights, g_of_grand, spelling_out, w_of_winter }
import ./rules/library { cities_in, saved_text, with_a_wrong_letter }

with test_tabs

fn saved_cities(tab: BrowserTab) -> List<Chronicle> {
  cities_in(tab.stored(:local, "library") else panic("nothing was saved"))
}

test "the history and the kept letter outlast a reload" {
  tab = open_paper()
  step_through(tab, 3)
  tab.click("B of BALLROOMS")
  tab.reload()
  expect text_of(tab, ".dateline").starts_with("No. 3 ") and notice(tab).starts_with("Keeping B,")

  // The night starts again from dusk, so TIDE has yet to be spelled.
  expect text_of(tab, "#tally") == "Words on record: 2 of 31"
    and text_of(tab, ".seen") == "MOON | RAIN"
}

test "another seed raises another sign, and each city keeps its own history" {
  tab = open_paper()
  step_through(tab, 3)
  tab.click("Earlier issue")
  tab.click("The Port Halcyon Sentinel")
  expect text_of(tab, ".dateline").starts_with("No. 1 ")
  tab.click("K of KINGFISHER")
  tab.click("Next night")
  wait(500ms)
  expect sign_reads(tab, sign: :kingfisher) == "KITES"

  tab.click("Back issues")
  tab.back()
  expect text_of(tab, "h1") == "The Harbor Evening Ledger" and tab.count(css(".cover")) == 0
  expect text_of(tab, ".dateline").starts_with("No. 3 ")
}

test "a seed can be typed, and one that makes no sense leads to the first city" {
  tab = open_paper(address: "/?seed={each("soon", "-4", "99999999999")}")
  expect text_of(tab, "h1") == "The Harbor Evening Ledger"
  tab.type("Seed", "-1")
  expect tab.is_disabled("Visit")
  tab.type("Seed", "1933")
  tab.click("Visit")
  expect text_of(tab, "h1") == "The Saltmarket Courier"
}

test "two tabs tell one history, and don't each add a night to it" {
  set_time_limit(120s)
  first = open_paper()
  second = open_paper()
  first.click("G of GRAND")
  wait(250ms)
  second.click("W of WINTER")
  first.click("Next night")
  second.click("Next night")
  wait(7s)
  for tab in [first, second] {
    expect text_of(tab, ".dateline").starts_with("No. 2 ") and sign_reads(tab) == "GROW"
  }
}

test "a tab that slept through a night doesn't print another word in its place" {
  theirs = spelling_out([:rain, :grow])
  tab = open_paper()
  save_elsewhere(tab, theirs, is_heard: false)
  step_through(tab, 2)
  expect saved_cities(tab) == [theirs] and sign_reads(tab) == "GROW"
}

test "a word that another tab got in first is spelled from dusk here too" {
  tab = open_paper()
  step_through(tab, 2)
  tab.click("Pause")
  save_elsewhere(tab, spelling_out([:rain, :grow]))
  expect text_of(tab, ".listings b") == "The cloud"
  wait(5s)
  expect text_of(tab, ".listings b") == "The watering can | The cloud"
}

test "Let go keeps no letter, even in a tab that has fallen behind" {
  tab = open_paper()
  tab.click("G of GRAND")
  tab.click("W of WINTER")
  save_elsewhere(tab, after_nights(1, 5), is_heard: false)
  tab.click("Let go")
  expect notice(tab) == invitation and saved_cities(tab) == [after_nights(1, 5)]
}

test "a letter that another tab kept while this one slept still burns" {
  var theirs = after_nights(1, 1)
  expect theirs.keep(g_of_grand) and theirs.keep(w_of_winter)
  tab = open_paper()
  save_elsewhere(tab, theirs, is_heard: false)
  step_through(tab, 2)
  expect sign_reads(tab) == "GROW"
}

test "a letter that's tapped in a tab that has fallen behind is kept" {
  tab = open_paper()
  save_elsewhere(tab, after_nights(1, 5), is_heard: false)
  tab.click("G of GRAND")
  expect text_of(tab, ".dateline").starts_with("No. 5 ") and notice(tab).starts_with("Keeping G,")
}

test "a saved word that the sign didn't spell is refused" {
  tab = open_paper()
  step_through(tab, 3)
  text = tab.stored(:local, "library") else panic("nothing was saved")
  expect text.contains("moon")
  tab.store(:local, "library", text.replace("moon", "whale"))
  tab.reload()
  expect text_of(tab, ".dateline").starts_with("No. 1 ")
}

test "a damaged history costs no other city its own, and its text is set aside" {
  other_city = after_nights(2, 10)
  text = with_a_wrong_letter(saved_text([after_nights(1, 3), other_city]))
  tab = open_paper(address: "/?seed=2")
  tab.store(:local, "library", text, is_heard: false)
  tab.reload()
  expect text_of(tab, ".dateline").starts_with("No. 10 ")

  step_through(tab, 2)
  expect saved_cities(tab) == [after_nights(2, 11)]
  expect tab.stored(:local, "library.replaced") == text
}

test "saved text that isn't a library at all is set aside" {
  tab = open_paper()
  tab.store(:local, "library", `{"cities":[`, is_heard: false)
  tab.reload()
  step_through(tab, 3)
  expect saved_cities(tab) == [after_nights(1, 3)]
  expect tab.stored(:local, "library.unread") == `{"cities":[`
}

test "the nights go on when nothing can be saved" {
  tab = open_paper()
  tab.set_storage_full(true)
  step_through(tab, 3)
  expect sign_reads(tab) == "TIDE"
}

test "while nothing can be saved, letters are still kept, and a city outlasts a trip to another" {
  tab = open_still([after_nights(1, 1)])
  if each(false, true) { tab.store(:local, "library", none) }
  tab.set_storage_full(true)
  for control in ["G of GRAND", "W of WINTER", "Next night"] { tab.click(control) }
  tab.click("The Port Halcyon Sentinel")
  tab.click("Next night")
  tab.click("The Harbor Evening Ledger")
  expect text_of(tab, ".dateline").starts_with("No. 2 ")
  expect text_of(tab, "#caption").ends_with("reading GROW.")
}

test "a city that has been watched for a whole day opens and goes on" {
  set_time_limit(240s)
  tab = open_paper()
  save_elsewhere(tab, after_nights(1, 3300))
  tab.reload()
  step_through(tab, 2)
  expect text_of(tab, ".dateline") == "No. 3301 · October 13, 1940"
  expect text_of(tab, "#caption").ends_with("reading {sign_reads(tab)}.")
}

type Move = tap_letter | next_night | leaf_back | change_city | reload

fn make_move(tab: BrowserTab, move: Move, letter: Int, other_city: Chronicle) {
  match move {
    :tap_letter => tab.click(css(".sign-buttons button:nth-child({letter + 1})"))
    :next_night => tab.click("Next night")
    :leaf_back => for key in ["left", "left", "right", "right"] { tab.press(key) }
    :change_city => tab.click(other_city.sign.newspaper)
    :reload => tab.reload()
  }
}

test "whatever two paused tabs do, only Next night adds an issue, and only to its own city" {
  set_time_limit(240s)
  var rng = random.new(each(1, 2)), open_city = [0, 0]
  tabs = [
    open_still([after_nights(1, 2), after_nights(2, 4)]),
    open_still([after_nights(1, 2), after_nights(2, 4)]),
  ]
  for _ in 0..40 {
    before = saved_cities(tabs[0]).sorted_by(city => city.seed)
    (reader, move) = (rng.below(2), Move.all[rng.below(Move.all.size)])
    (here, there) = (open_city[reader], 1 - open_city[reader])
    make_move(tabs[reader], move, rng.below(30), before[there])
    if move == :change_city { open_city[reader] = there }
    wait(250ms)

    after = saved_cities(tabs[0]).sorted_by(city => city.seed)
    printed: List<Issue> = if move == :next_night { [before[here].tomorrow] } else { [] }
    expect after.size == 2 and after[there] == before[there]
    expect after[here].issues == before[here].issues + printed
    expect (after[here] != before[here]) == (move is :tap_letter | :next_night)
    for index, tab in tabs {
      city = after[open_city[index]]
      expect text_of(tab, ".dateline").starts_with("No. {city.issues.size} ")
      expect tab.count(css(".sign-buttons [aria-pressed=true]")) == city.tomorrow.kept.size
    }
  }
}

test "whatever a tab has slept through, its next move carries on from what's saved" {
  set_time_limit(240s)
  var rng = random.new(each(1, 2)), city = after_nights(1, 2)
  places = tubes(city.sign).map(tube => tube.place)
  tab = open_still([city])
  for _ in 0..30 {
    match rng.below(4) {
      0 => city.begin_next_night()
      1 => if city.tomorrow.kept.first() is some(place) { city.let_go(place) }
      else => expect city.keep(places[rng.below(places.size)])
    }

    save_elsewhere(tab, city, is_heard: false)
    match rng.below(4) {
      0 => {
        // If the other tab has begun the next night already, that's the one to turn to.
        if text_of(tab, ".dateline").starts_with("No. {city.issues.size} ") {
          city.begin_next_night()
        }

        tab.click("Next night")
      }
      1 if notice(tab) != invitation => {
        for place in places { city.let_go(place) }
        tab.click("Let go")
      }
      else => {
        letter = rng.below(places.size)
        button = css(".sign-buttons button:nth-child({letter + 1})")
        if tab.attribute(button, "aria-pressed") == "true" {
          city.let_go(places[letter])
        } else {
          expect city.keep(places[letter])
        }

        tab.click(button)
      }
    }

    expect saved_cities(tab) == [city]
    expect text_of(tab, ".dateline").starts_with("No. {city.issues.size} ")
    expect tab.count(css(".sign-buttons [aria-pressed=true]")) == city.tomorrow.kept.size
  }
}

test "whatever two windows ask for or tap, a word that the notice names alone is the one to come" {
  set_time_limit(240s)

  // These three share their letters on this sign, and are all resting.
  city = spelling_out([:rain, :train, :drain], seed: 3)
  tabs = [open_still([city]), open_still([city])]
  var rng = random.new(each(1, 2)), promises = 0
  for _ in 0..8 {
    printed = copy saved_cities(tabs[0])[0].issues
    for _ in 0..1 + rng.below(2) {
      request(tabs[rng.below(2)], city.issues[rng.below(3)].word.text)
    }

    match rng.below(3) {
      0 => tabs[rng.below(2)].click(css(".sign-buttons button:nth-child({rng.below(30) + 1})"))
      1 => tabs[rng.below(2)].reload()
      else => {}
    }

    wait(250ms)
    promised = notice(tabs[0])
    expect notice(tabs[1]).cut('.').0 == promised.cut('.').0
    expect saved_cities(tabs[0])[0].issues == printed
    tabs[rng.below(2)].click("Next night")
    wait(250ms)

    named = promised.cut_text("will be ").1?.cut('.').0 else panic("letters are being kept")
    if named.has(' ') { continue }
    promises += 1
    for tab in tabs {
      expect text_of(tab, "#caption").ends_with("reading {named}.")
    }
  }

  expect promises >= 4
}

test "the page survives a reader who presses everything" {
  set_time_limit(120s)
  open_paper().run_random_steps(60)
}

test "a call is the same whether it was hurried to, stepped to, reloaded or followed" {
  set_time_limit(120s)
  report = "BROOM also called on the statue of the moon, and left it somewhat askew."
  (leader, follower) = (open_still([after_nights(1, 7)]), open_still([after_nights(1, 7)]))
  leader.double_click("Next night")
  leader.click("Hurry")
  wait(4500ms)
  for tab in [leader, follower] { expect tab.is_visible(report) }
  leader.reload()
  expect leader.is_visible(report)
}

test "the calls follow another tab's history, where that differs from this one's" {
  tab = open_still([spelling_out([:rain, :moon, :tide, :giant, :train, :net, :twin])])
  expect text_of(tab, ".story").contains("the statue of the cloud")
  theirs = spelling_out([:pear, :moon, :tide, :giant, :train, :net, :twin])
  save_elsewhere(tab, theirs)
  expect text_of(tab, ".story").contains("the statue of the pear")
}
