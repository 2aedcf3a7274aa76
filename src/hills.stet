// The places and the cast, which are the same in every game.

// The hills lie in a row, so Beckside is between the other two.
pub table Hill | title: Str {
  fell         | "High Fell"
  beck         | "Beckside"
  moor         | "Far Moor"
}

pub table SheepName | title: Str {
  gussie            | "Gussie"
  hob               | "Hob"
  juno              | "Juno"
  kip               | "Kip"
  lark              | "Lark"
  mabel             | "Mabel"
  nib               | "Nib"
  otto              | "Otto"
  pip               | "Pip"
  quill             | "Quill"
  rolo              | "Rolo"
  tuppy             | "Tuppy"
}

// In order along the hills, so that each has a gate with the one before and the one after.
pub table ShepherdName | title: Str | hill: Hill {
  ada                  | "Ada"      | :fell
  bram                 | "Bram"     | :fell
  cora                 | "Cora"     | :beck
  dunn                 | "Dunn"     | :beck
  edda                 | "Edda"     | :moor
  finn                 | "Finn"     | :moor
}

// A tie between sheep goes to the earlier name, which has to be the first in the alphabet.
expect SheepName.all.map(name => name.title).is_sorted()

// A hill's rows in the dictionary are in the shepherds' order, which has to be the alphabet's too.
expect ShepherdName.all.map(name => name.title).is_sorted()
