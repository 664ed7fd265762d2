import ./key { cell_of }

// Only a form that neither side gives has to be a word, and it can't be ruled wrong.
expect may_overrule(cell_of(["a b"], ["a b"]), "a b", each(:right, :wrong))
expect may_overrule(cell_of(["a"], ["a"]), "b", :right)
expect not may_overrule(cell_of(["a"], ["a"]), "b", :wrong)
expect not may_overrule(cell_of(["a"], ["a"]), "a b", each(:right, :wrong))
