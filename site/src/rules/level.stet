pub table Level | label: Str {
  normal        | "Normal"
  hard          | "Hard"
}
