# Four friends on one street. Hints alone are enough to solve it.
people Ann Ben Cy Di
pets dog cat owl fish
houses red green blue white

add Ann is left of Ben
add Ben is left of owl
add Cy is next to red
add dog is next to owl
add Di is not with dog
add fish is with Ann or Cy
add Cy is not with fish
