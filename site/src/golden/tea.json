{"day":26,"opponent":"pennifold","moves":["wait",{"work":[10,{"hang":"east"}]},"wait","wait","wait",{"work":[8,"cart"]},"wait",{"work":[8,{"hang":"west"}]},"wait","wait"],"choices":[]}
