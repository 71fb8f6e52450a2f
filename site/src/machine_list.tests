import test_tabs { css, wait }
import ./playing { resume, shown }
import ./rules/plan { Coupling, Plan }
import ./rules/samples { cam, oak, to_mill, to_press, to_saw, whole_town }

with test_tabs

test "the gauges show the load, the pace and each machine's speed" {
  tab = resume(Plan { wheels: to_mill + to_press }, 0)
  wait(3s)

  // The machines take 40% and 48.2%, and four wheels 2.25%. That slows him by 1.81 rpm, from 6.
  expect shown(tab, ".strain") == "Load 91% of his pull, with 3% on friction"
  expect (shown(tab, ".mood"), shown(tab, ".pace")) == ("Working hard", "4.2 rpm")
  expect shown(tab, ".speed") == "12.6 rpm, a bit slow | 6.3 rpm, just right"

  // The bar ends at 150%, and a dial's ends are at half and double the best speed.
  expect tab.attribute(css(".strain-bar .by-machines"), "style") == "width: 58%;"
  expect tab.attribute(css(".now .by-machines"), "style") == "height: 58%;"
  expect tab.attribute(css(".mill .needle"), "style")?.starts_with("left: 37.") == true

  // At those speeds, their work fetches 80% and 92% of its full price.
  expect shown(tab, ".mill .income") == "48 of 60 a minute"
  expect shown(tab, ".press .income") == "138 of 150 a minute"
  expect shown(tab, ".rate") == "+186 a minute"
  expect shown(tab, ".saw .wants") == "Best at 50 rpm, or about ×10. Takes 35% of his pull."
}

test "a millstone that's geared too high is harder to pull, and earns less" {
  tab = resume(Plan { wheels: [oak(12, 378, 340), oak(24, 432, 388)] }, 0)
  wait(3s)
  expect shown(tab, ".speed") == "23.2 rpm, too fast" and shown(tab, ".rate") == "+24 a minute"
  expect shown(tab, ".strain").starts_with("Load 69%")
}

test "a forge that's switched out says so, after its shaft's speed" {
  set_time_limit(120s)  // The whole town is drawn for a minute.
  (coupling, rpm) = each((Coupling.clutch(false), "35.0"), (cam([]), "34.8"))
  tab = resume(whole_town().after(:couple(:forge, coupling)), 0)
  tab.set_frame_rate(1)
  wait(20.5s)
  expect shown(tab, ".mood") == "Getting up to pace"
  expect shown(tab, ".forge .speed") == "36.7 rpm, switched out"

  wait(40s)
  expect shown(tab, ".forge .income") == "0 of 2,500 a minute"
  expect shown(tab, ".forge .speed") == "{rpm} rpm, switched out"
  expect tab.attribute(css(".forge .needle"), "style")?.starts_with("left: 49.") == true
}

test "a machine reads 'cam lifted' until he's up to pace, and not between its lobes" {
  tab = resume(whole_town(), 0)
  tab.set_frame_rate(1)
  wait(20.5s)
  expect shown(tab, ".mood") == "Getting up to pace"
  expect tab.texts(css(".speed")).count(it => it.ends_with(" rpm, cam lifted")) == 6
  expect shown(tab, ".clock .speed") == "1.0 rpm, just right"

  wait(40s)
  var beats = Set<Text>()
  while beats.size < 6 {
    beats.add(shown(tab, ".mill .lobe.now"))
    dials = shown(tab, ".speed")
    expect not dials.contains("cam lifted") and not dials.contains("switched out")
    wait(1s)
  }
}

test "while he rests, even a machine whose clutch is out reads 'stopped'" {
  plan = Plan { wheels: whole_town().wheels }
    .after(:couple(:mill, :clutch(false)))
    .after(:couple(:press, cam([])))
    .after(:couple(:saw, cam([3, 6])))
  tab = resume(plan, 0)
  wait(3s)
  expect shown(tab, ".mood").starts_with("Resting")
  expect tab.texts(css(".speed")) == List.filled(7, "0.0 rpm, stopped")
}

test "a dial's longest words stay clear of the controls beside it" {
  tab = resume(Plan { wheels: to_saw }.after(:couple(:saw, :clutch(false))), 0)
  tab.resize(each(360, 401, 1440), 900)
  wait(1s)
  expect shown(tab, ".speed").ends_with("switched out")
  expect not tab.overflows_horizontally(css(".speed"))
}
