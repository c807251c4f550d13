// The usual pigments of a wall painting. An area is drawn in the color of its main one.
pub table Pigment | label: Str           | color: Literal {
  azurite         | "Azurite"            | "#3f72b0"
  ultramarine     | "Ultramarine"        | "#3048a0"
  smalt           | "Smalt"              | "#7189b8"
  malachite       | "Malachite"          | "#4d9a7c"
  green_earth     | "Green earth"        | "#87996b"
  yellow_ochre    | "Yellow ochre"       | "#d9a544"
  red_ochre       | "Red ochre"          | "#b4573a"
  vermilion       | "Vermilion"          | "#d2422d"
  caput_mortuum   | "Caput mortuum"      | "#7a4650"
  umber           | "Umber"              | "#82603f"
  flesh           | "Flesh tones"        | "#e6b596"
  lime_white      | "Lime white"         | "#f1e9d8"
  carbon_black    | "Carbon black"       | "#33353b"
  gilding         | "Gilding"            | "#e2bb4f"
  other           | "Mixed or not known" | "#c4b59c"
}
