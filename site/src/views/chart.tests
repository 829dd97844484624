import test_tabs { BoundingBox, css }
import ../helpers {
  Device, click_cells, first_pond, look_back_at, open_page, open_pond, resume_pond, score, text_of,
  turn_on_show, turns_left,
}
import ../rules/game { paddling }
import ../rules/judgment { the_game }
import ../rules/pond { scoop, swim }

with test_tabs

test "the chart has a bar for each turn, on the leader's side and as long as the lead" {
  tab = open_pond()
  expect tab.count(css(".chart rect")) == 0
    and tab.name_of(css(".chart svg")) == "The teams are level"
  moves = [swim(65, 64), scoop(87, 73)]
  click_cells(tab, [65, 64, 87, 73])
  violets_lead = first_pond(moves[..1]).survey.lead(:violet)
  golds_lead = first_pond(moves).survey.lead(:gold)
  expect tab.name_of(css(".chart svg")) == "Gold leads by {golds_lead}"

  (down, up) = (tab.bounding_box(css("rect.violet")), tab.bounding_box(css("rect.gold")))
  expect down.x < up.x and (up.y + up.height - down.y).abs() < 0.1
  expect (up.height / F64(golds_lead) - down.height / F64(violets_lead)).abs() < 0.05
}

fn middle_of(box: BoundingBox) -> (F64, F64) { (box.x + box.width / 2.0, box.y + box.height / 2.0) }

test "the chart's numbers stand under their turns, and its scale measures the bars" {
  tab = open_page()
  resume_pond(tab, the_game[..12])
  leads = List.filled_by(12, at => first_pond(the_game[..at + 1]).survey.lead(:gold))
  expect leads.min() == -49 and text_of(tab, ".scale text") == "+50 | +50 | 0"

  bars = tab.bounding_boxes(css(".chart rect"))
  for number in [1, 4, 8, 12] {
    label = tab.bounding_box(css(".numbers text", text: "{number}"))
    expect (middle_of(label).0 - middle_of(bars[number - 1]).0).abs() < 1.0
  }

  [top, bottom, zero] = tab.bounding_boxes(css(".scale text")).map(box => middle_of(box).1)
    else panic("the scale has three labels")
  expect (top + bottom - 2.0 * zero).abs() < 1.0
  for at, bar in bars {
    end = if leads[at] > 0 { bar.y } else { bar.y + bar.height }
    expect (end - zero - (top - zero) * F64(leads[at]) / 50.0).abs() < 1.0
  }
}

test "the keyboard can read a turn's lead from the chart, as the mouse can" {
  tab = open_page()
  resume_pond(tab, [swim(65, 64), scoop(87, 73)])
  expect tab.name_of(css("rect.violet")) == "Turn 1: Violet leads by 12"
  tab.press_in(css(".chart svg"), "home")
  expect text_of(tab, ".chart small") == "Turn 1: Violet leads by 12"
}

test "whatever a tooltip tells the mouse, the keys can bring up too" {
  tab = open_page()
  resume_pond(tab, paddling(each(5, 24)))

  // A tooltip anywhere else would need a way in for the keys as well.
  bars = tab.count(css(".chart rect:has(title)"))
  expect bars == 24 - turns_left(tab) and tab.count(css("body title, body [title]")) == bars

  tab.press_in(css(".chart svg"), "home")
  for bar in 1..=bars {
    expect text_of(tab, ".chart small") == tab.name_of(css(".chart rect:nth-of-type({bar})"))
    tab.press("right")
  }
}

test "the chart goes back to the standing when its turn is undone, or the focus leaves" {
  tab = open_page()
  resume_pond(tab, [swim(65, 64), scoop(87, 73)])
  tab.focus(css(".chart svg"))
  expect text_of(tab, ".chart small").starts_with("Turn 2: ")
  tab.press("u")
  expect text_of(tab, ".chart small") == "Violet leads by 12"
  tab.press("left")
  expect text_of(tab, ".chart small") == "Turn 1: Violet leads by 12"
  tab.press("tab")
  expect text_of(tab, ".chart small") == "Violet leads by 12"
}

test "a mouse, a finger or the keys can press a turn, even one that left the teams level" {
  (tab, device) = (open_page(), each(Device.all))
  resume_pond(tab, paddling(6))
  for (turn, target) in [(4, ".chart .column:nth-of-type(4)"), (1, ".chart rect:nth-of-type(1)")] {
    match device {
      :mouse => tab.click(css(target))
      :finger => tab.tap(css(target))
      :keys => {
        tab.press_in(css(".chart svg"), "home")
        for _ in 1..turn { tab.press("right") }
        tab.press(if turn == 1 { "space" } else { "enter" })
      }
    }

    expect turn_on_show(tab) == turn
    expect tab.count(css(".on-show:nth-of-type({turn})")) == 1
  }
}

test "pressing the top of a bar that reaches the top of the chart looks back at its turn" {
  tab = open_pond()
  click_cells(tab, [93, 80, 58, 43])
  expect score(tab) == "70 | 50" and text_of(tab, ".scale text") == "+20 | +20 | 0"
  bar = tab.bounding_box(css(".chart rect:nth-of-type(2)"))
  expect (bar.y - tab.bounding_box(css(".chart .column:nth-of-type(2)")).y).abs() < 0.1

  look_back_at(tab, 2)
  expect turn_on_show(tab) == 2 and score(tab) == "64 | 53"
}

test "pressing the scale, or a turn that's still to come, does nothing" {
  tab = open_page()
  resume_pond(tab, paddling(3))

  // These are in the chart's own units, in which turn 1 starts at 0 and each turn is 12 wide.
  for (x, turn) in [(-2.0, none), (38.0, none), (34.0, some(3)), (2.0, some(1))] {
    tab.point_at(css(".chart svg"), x, 20.0)
    tab.pointer_down()
    tab.pointer_up()
    expect (x, turn_on_show(tab)) == (x, turn) and tab.count(css(".toast, [role=alert]")) == 0
  }
}
