# concentration

Folds amounts into mergeable size classes, to bound the Gini coefficient, the share held by the top
few and how many make up half the total.
