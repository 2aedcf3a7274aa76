import ./color { dyed }

expect plain_name(dyed(5, 90, 80)) == "green"
expect plain_name(dyed(50, 50, 50)) == "dun"
expect comparative(dyed(10, 20, 60), dyed(10, 30, 40)) == "bluer"
expect comparative(dyed(10, 20, 30), dyed(30, 40, 50)) == "paler"
expect comparative(dyed(10, 20, 30), dyed(50, 20, 30)) == "less red"
expect swatch(dyed(0, 100, 100)) == "\u{1b}[38;2;10;160;65m██\u{1b}[0m"

test "every color can be shown" (color: Color) { expect 0 <= channel(color, each(0..3)) <= 255 }
