# The smallest puzzle that's known to be slow. Its last clue takes about 2.5 s to be judged.
people Ann Ben Cy Di Ed Flo Gus
pets dog cat owl fish hen rat pig
houses h1 h2 h3 h4 h5 h6 h7
add Di is left of fish
add dog is not with Ed
add Cy is not with owl
add rat is next to Flo
add Ed is left of cat
add Gus is left of hen
add Di is not with fish
add Ben is left of pig
add owl is next to Cy
add Flo is not with owl
add dog is next to Ann
