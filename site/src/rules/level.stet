import json { Json }

pub table Level | label: Str {
  normal        | "Normal"
  hard          | "Hard"
}

pub Level is Json
