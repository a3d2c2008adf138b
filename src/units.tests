test "a volume is given to the nearest tenth of a liter" {
  expect liters_text(1_204_449) == "1,204.4 L" and liters_text(1_204_950) == "1,205.0 L"
}
