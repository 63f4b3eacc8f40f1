fn written(rolls: [Int]) -> Text { marks_for(rolls).map(mark => "{mark}").join(" ") }

test written {
  [10]         => "X"
  [7, 3]       => "7 /"
  [7, 2]       => "7 2"
  [0, 0]       => "- -"
  [0, 10]      => "- /"
  [10, 10, 10] => "X X X"
  [10, 0, 10]  => "X - /"
  [10, 7, 3]   => "X 7 /"
  [0, 10, 10]  => "- / X"
  [0, 10, 0]   => "- / -"
  [5, 5, 5]    => "5 / 5"
}
