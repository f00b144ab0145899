// The names that athletes are drawn from. The surnames are short, so that they fit on a card.

pub const given_names: List<Text> = """
  Ada Amara Anouk Bea Carys Dalia Edie Elif Esme Femi Freya Greta Hana Ines Isla Jun Kaia Lena
  Luz Maeve Mira Nia Noor Oona Priya Rosa Sana Signe Tess Thea Uma Vera Wren Yara Zoe Zuri
  """.words()
  .list()
  .map(word => Text(word))

pub const surnames: List<Text> = """
  Abara Banda Berg Castro Chen Costa Dahl Diallo Doyle Eze Ferro Flynn Haddad Holm Ito Jansen
  Kaya Kovac Lund Marsh Mbeki Moreau Nair Novak Okafor Ortiz Park Quinn Reyes Rossi Sato Silva
  Tam Varga Weiss Young
  """.words()
  .list()
  .map(word => Text(word))
