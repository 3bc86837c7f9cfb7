// The children of the playground. Each week, some of them stand in the ring with Pip.

pub table Child | label: Str {
  ada           | "Ada"
  ben           | "Ben"
  cal           | "Cal"
  dot           | "Dot"
  eli           | "Eli"
  fay           | "Fay"
  gus           | "Gus"
  ivy           | "Ivy"
  joe           | "Joe"
  mei           | "Mei"
  pip           | "Pip"
}

pub const smallest = Child.pip
