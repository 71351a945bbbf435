import test_tabs { css, open_tab }

import ./keys { Key, distance }
import ./playing { key_in }

with test_tabs

test "the working keys round the next letter show their distances, if it's dead" {
  tab = open_tab("/")
  expect tab.texts(css(".key")).filter(label => label.size == 3)
    == ["q 2", "w 1", "r 2", "a 1", "d 1", "f 2", "z 1", "x 1", "c 2"]
  expect tab.texts(css(".key.target")) == ["s"]
  key_in(tab, "x")
  expect tab.texts(css(".key.target")) == ["o"]
  expect tab.count(css(".key small")) == 0
}

test "the keys that touch on the screen are just those that cost 1" {
  set_time_limit(120s)
  boxes = open_tab("/").bounding_boxes(css(".key:not(.tool, .space)"))
  centers = boxes.map(box => (box.x + box.width / 2.0, box.y + box.height / 2.0))
  (q, w, a) = (centers[Int(Key.q)], centers[Int(Key.w)], centers[Int(Key.a)])
  (across, down) = (w.0 - q.0, a.1 - q.1)
  expect across > 0.0 and down > 0.0
  for from in Key.all {
    (x, y) = centers[Int(from)]
    touching = Key.all.filter(to => {
      (other_x, other_y) = centers[Int(to)]
      to != from and (other_x - x).abs() < 1.25 * across and (other_y - y).abs() < 1.25 * down
    })

    expect touching == Key.all.filter(to => distance(from, to) == 1)
  }
}

test "the crack runs to each dead key" {
  tab = open_tab("/")
  expect tab.count(css(".cracks path")) == 3
  from_e_to_s = tab.attribute(css(".cracks path:nth-child(2)"), "d") else ""
  expect from_e_to_s.starts_with("M50 15L") and from_e_to_s.contains("L40 45l")
}
