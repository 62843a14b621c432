import ./feeding
import ./footprints

test "empty folders are only found with DETECT, and take room in the history" {
  var owners = Ownership()
  plain = feeding.apply(edit owners, ["DELETE a/x", "EDIT b"])
  detected = feeding.apply(edit owners, ["DELETE a/x", "EDIT b", "DETECT"])
  expect plain.empty_folders.is_empty() and detected.empty_folders.keys() == ["a/"]
  expect footprints.of_change(detected) > footprints.of_change(plain)
}
