// The sheep: where each one grazes, and what color it is just now.
import bytes { Bytes }
import random
import ./color { Color, blend, dyed, is_blend, soak }
import ./hills { Hill, SheepName }

pub data Sheep { name: SheepName, fleece: Color, hill: Hill }

// Both lists are in the order of SheepName.
pub type Flock { fleeces: List<Color>, hills: List<Hill> }
  claim @fleeces.size == SheepName.all.size and @hills.size == SheepName.all.size
  claim every hill in Hill.all { @hills.count(it => it == hill) == 4 }

pub Flock is Bytes

// Each hill leans toward one dye, which gives its dialect somewhere to drift.
table at_start(name: SheepName) -> (Hill, Color) {
  :gussie => (:fell, dyed(95, 10, 5))
  :hob    => (:fell, dyed(70, 90, 0))
  :juno   => (:fell, dyed(45, 0, 10))
  :kip    => (:fell, dyed(10, 5, 55))
  :lark   => (:beck, dyed(5, 95, 0))
  :mabel  => (:beck, dyed(5, 90, 80))
  :nib    => (:beck, dyed(5, 10, 5))
  :otto   => (:beck, dyed(85, 55, 15))
  :pip    => (:moor, dyed(5, 5, 95))
  :quill  => (:moor, dyed(80, 5, 85))
  :rolo   => (:moor, dyed(90, 85, 90))
  :tuppy  => (:moor, dyed(10, 55, 45))
}

pub fn Flock.new() -> Flock {
  Flock {
    fleeces: SheepName.all.map(name => at_start(name).1),
    hills: SheepName.all.map(name => at_start(name).0),
  }
}

pub fn Flock.sheep(self, name: SheepName) -> Sheep {
  Sheep { name, fleece: @fleeces[Int(name)], hill: @hills[Int(name)] }
}

pub fn Flock.everyone(self) -> List<Sheep> {
  claim result.size == 12 and every name: SheepName { result[Int(name)] == @sheep(name) }
  claim every at, sheep in result { Int(sheep.name) == at and sheep == @sheep(sheep.name) }

  SheepName.all.map(name => @sheep(name))
}

pub fn Flock.grazing_on(self, hill: Hill) -> List<Sheep> {
  claim result.size == 4
  claim every sheep in result { sheep == @sheep(sheep.name) and sheep.hill == hill }
  claim every name: SheepName { @sheep(name).hill != hill or result.has(@sheep(name)) }
  claim every i in 0..4 {
    every j in 0..i { result[i].name != result[j].name }
  }

  @everyone().filter(sheep => sheep.hill == hill)
}

pub fn Flock.any_on(self, hill: Hill, edit rng: random.Rng) -> SheepName {
  claim never panics
  claim @sheep(result).hill == hill

  sheep = rng.choice(@grazing_on(hill)) else panic("every hill has four sheep")
  sheep.name
}

// Sheep only ever change hills in pairs, so every hill keeps four.
pub fn Flock.swap_hills(edit self, a: SheepName, b: SheepName) { @hills.swap(Int(a), Int(b)) }

// One sheep's fleece, before and after something happened to it.
pub data Change { name: SheepName, before: Color, after: Color }

pub fn Flock.bump(edit self, a: SheepName, b: SheepName) -> (Change, Change) {
  require a != b
  claim is_blend(old @sheep(a).fleece, old @sheep(b).fleece, @sheep(a).fleece, @sheep(b).fleece)
  claim result.0 == Change { name: a, before: old @sheep(a).fleece, after: @sheep(a).fleece }
  claim result.1 == Change { name: b, before: old @sheep(b).fleece, after: @sheep(b).fleece }
  claim @hills == old @hills
  claim every other: SheepName {
    if other != a and other != b { @sheep(other) == (old self).sheep(other) }
  }

  (new_a, new_b) = blend(@sheep(a).fleece, @sheep(b).fleece)
  (@recolor(a, new_a), @recolor(b, new_b))
}

pub fn Flock.stain(edit self, name: SheepName, stain: Color) -> Change {
  @recolor(name, soak(@sheep(name).fleece, stain))
}

fn Flock.recolor(edit self, name: SheepName, after: Color) -> Change {
  Change { name, before: replace(edit @fleeces[Int(name)], after), after }
}

test "four sheep start on each hill" { expect Flock().grazing_on(each(Hill.all)).size == 4 }

test "a bump mixes both fleeces" {
  var flock = Flock()
  (lark, pip) = flock.bump(:lark, :pip)
  expect lark == Change { name: :lark, before: dyed(5, 95, 0), after: dyed(5, 73, 23) }
  expect pip.after == dyed(5, 27, 72) and flock.sheep(:pip).fleece == pip.after
}
