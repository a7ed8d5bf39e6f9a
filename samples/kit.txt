# Comment lines and blank lines are skipped.
button ok
  state normal button.png
  state hover button-hover.png
  ornament button-ornament.png
  border 8
  stretch columns 8-9
  stretch columns 86-87
  stretch rows 12-31
