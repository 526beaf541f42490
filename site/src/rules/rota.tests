expect turn(0, 4, Set(), :next) == 1 and turn(0, 4, Set(), :previous) == 3
expect turn(2, 4, Set.of<Size>([0, 3]), :next) == 1
expect turn(1, 4, Set.of<Size>([0, 1, 3]), :previous) == 2
expect turn(1, 3, Set.of<Size>([0, 2]), :next) is none
expect turn(1, 3, Set.of<Size>([0, 1, 2]), :previous) is none
expect turn(0, 1, Set(), :next) is none
