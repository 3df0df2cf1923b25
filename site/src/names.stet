// Names for pups. They're short, since a name has to fit on a patch of the quilt.
import ./family { Sex }

const doe_names = """
  Pip Mabel Tansy Wren Dot Olive Hattie Minnow Posy Bea Nettle Ivy Tilly Maple Edie Sorrel Kit Lark
  Nutmeg Flo Winnie Pearl Juno Midge Cora Bonnie Elsie Fig Greta Honey Ida Jessa Lottie Millie Nell
  Opal Peggy Quince Rosie Sukey Tess Una Vera Willa Zinnia Ada Birdie Cherry Daisy Effie Freda Gilly
  Hazel Iris June Kitty Lupin Myrtle Nan Orla Plum Ruby Sage Trixie Ursa Vetch Wendy Annie Betsy
  Cissy Dulcie Etta Fable Ginger Holly Isla Josie Lacey Mopsy Nora Polly Rue Sadie Thyme Velvet
  """

const buck_names = """
  Bram Otto Tuck Alfie Moss Barley Ned Cobb Wilf Fitz Gus Hob Jem Linus Monty Oats Perkin Rufus Sid
  Toby Wick Acorn Basil Chip Digby Ernie Flint Giles Hugo Idris Jasper Kip Lenny Milo Nib Ollie Pod
  Quill Reed Sprig Ted Umber Vic Walt Ziggy Archie Bertie Conker Dill Eddie Felix Gorse Hal Ivor
  Jory Kelp Leo Mungo Noah Oscar Pebble Rye Stan Twig Uri Vince Wally Arlo Boris Cedar Duff Elmo
  Fudge Gil Huck Inky Jonty Knut Lupo Max Nobby Orrin Percy Rollo Scrap
  """

// The name of the pup that comes after `earlier` others of its sex. When the names run out they go
// round again, with a number.
pub fn name_for(sex: Sex, earlier: Size) -> Text {
  names = (if sex == :doe { doe_names } else { buck_names }).words().list()
  name = names[earlier % names.size]
  round = earlier / names.size + 1
  if round == 1 { "{name}" } else { "{name} {round}" }
}

test "no two pups are given the same name" {
  names = Sex.all.flat_map(sex => List.filled_by(400, earlier => name_for(sex, earlier)))
  expect Set.of(names).size == 800
}
