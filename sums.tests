test "a total can reach the largest Int" { expect plus(Int.max_value() - 1, 1) == Int.max_value() }
