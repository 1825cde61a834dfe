// The width of the bead that each nozzle pipes, in millimeters.
pub table Nozzle | label: Str | width: F32 {
  fine           | "Fine"     | 3.5
  medium         | "Medium"   | 4.5
  broad          | "Broad"    | 6.5
}
