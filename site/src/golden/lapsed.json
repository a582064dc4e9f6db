{"day":17,"opponent":"friend","moves":["wait","wait","wait","wait","wait","wait","wait","wait","wait","wait","wait","wait","wait","wait","wait","wait","wait","wait","wait","wait","wait","wait","wait","wait","wait","wait","wait","wait","wait","wait","wait","wait","wait","wait","wait","wait","wait","wait","wait","wait","wait","wait","wait","wait"],"choices":[[7,{"stages":[{"to":"highfell","train":11}],"was_full":false}]],"lapsed":[[7,42]],"handovers":[[0,{"turns":[{"work":[0,{"hang":"west"}]},{"work":[2,"cart"]},{"work":[5,{"hang":"east"}]},{"work":[0,{"net":"crossley"}]},{"work":[2,{"hang":"west"}]},{"work":[2,{"net":"barrow"}]},{"work":[3,{"hang":"east"}]},{"work":[2,"cart"]},{"work":[2,{"hang":"west"}]},{"work":[6,{"hang":"west"}]},{"work":[0,"cart"]},{"work":[3,{"net":"ravenscar"}]},{"work":[6,{"net":"barrow"}]},{"work":[3,"cart"]},{"work":[1,{"hang":"west"}]},{"work":[3,{"hang":"east"}]},{"work":[3,{"net":"crossley"}]},{"work":[7,{"hang":"west"}]},{"work":[4,{"hang":"east"}]},{"work":[1,{"net":"ravenscar"}]},{"work":[3,"cart"]},"wait",{"work":[4,"cart"]},{"work":[4,{"hang":"west"}]},{"work":[4,{"net":"denholm"}]},{"work":[1,"cart"]},{"work":[1,{"hang":"west"}]},"wait","wait","wait","wait","wait","wait","wait","wait"],"booked":[0,1,2,3,4,5,6,7]}],[1,{"turns":[{"work":[13,{"hang":"west"}]},{"work":[8,{"hang":"east"}]},{"work":[10,{"hang":"east"}]},{"work":[8,{"net":"barrow"}]},{"work":[13,{"net":"crossley"}]},{"work":[10,{"net":"ravenscar"}]},{"work":[11,{"hang":"west"}]},{"work":[10,"cart"]},{"work":[8,"cart"]},{"work":[10,{"hang":"west"}]},"wait",{"work":[11,"cart"]},{"work":[11,{"hang":"east"}]},{"work":[11,{"net":"barrow"}]},{"work":[9,{"hang":"east"}]},{"work":[14,{"hang":"east"}]},{"work":[9,{"net":"barrow"}]},{"work":[11,"cart"]},{"work":[10,"cart"]},{"work":[9,"cart"]},{"work":[9,{"hang":"west"}]},{"work":[12,{"hang":"west"}]},{"work":[12,{"net":"barrow"}]},{"work":[12,"cart"]},{"work":[12,{"hang":"east"}]},{"work":[15,{"hang":"west"}]},"wait","wait","wait","wait","wait","wait","wait","wait","wait"],"booked":[8,9,10,11,12,13,14,15]}],[2,{"turns":[{"work":[0,{"hang":"west"}]},{"work":[2,"cart"]},{"work":[5,{"hang":"east"}]},{"work":[0,{"net":"crossley"}]},{"work":[2,{"hang":"west"}]},{"work":[2,{"net":"barrow"}]},{"work":[2,"cart"]},{"work":[2,{"hang":"west"}]},{"work":[3,{"hang":"east"}]},{"work":[0,"cart"]},{"work":[3,{"net":"ravenscar"}]},{"work":[6,{"hang":"west"}]},{"work":[6,{"net":"barrow"}]},{"work":[1,{"hang":"west"}]},{"work":[3,"cart"]},{"work":[3,{"hang":"east"}]},{"work":[3,{"net":"crossley"}]},{"work":[4,{"hang":"east"}]},{"work":[7,{"hang":"west"}]},{"work":[1,{"net":"ravenscar"}]},{"work":[3,"cart"]},{"work":[4,"cart"]},{"work":[4,{"hang":"west"}]},{"work":[4,{"net":"denholm"}]},{"work":[1,"cart"]},{"work":[1,{"hang":"west"}]},"wait","wait","wait","wait","wait","wait","wait","wait"],"booked":[0,1,2,3,4,5,6,7]}],[3,{"turns":[{"work":[8,{"hang":"east"}]},{"work":[10,{"hang":"east"}]},{"work":[8,{"net":"barrow"}]},{"work":[10,{"net":"ravenscar"}]},{"work":[11,{"hang":"west"}]},{"work":[13,{"hang":"west"}]},{"work":[10,"cart"]},{"work":[13,{"net":"crossley"}]},{"work":[8,"cart"]},{"work":[10,{"hang":"west"}]},{"work":[11,"cart"]},{"work":[11,{"hang":"east"}]},{"work":[11,{"net":"barrow"}]},{"work":[9,{"hang":"east"}]},{"work":[14,{"hang":"east"}]},{"work":[9,{"net":"barrow"}]},{"work":[11,"cart"]},{"work":[10,"cart"]},{"work":[9,"cart"]},{"work":[9,{"hang":"west"}]},{"work":[12,{"hang":"west"}]},{"work":[12,{"net":"barrow"}]},{"work":[12,"cart"]},{"work":[12,{"hang":"east"}]},{"work":[15,{"hang":"west"}]},"wait","wait","wait","wait","wait","wait","wait","wait","wait"],"booked":[8,9,10,11,12,13,14,15]}],[4,{"turns":[{"work":[0,{"hang":"west"}]},{"work":[2,"cart"]},{"work":[0,{"net":"crossley"}]},{"work":[2,{"hang":"west"}]},{"work":[2,{"net":"barrow"}]},{"work":[5,{"hang":"east"}]},{"work":[2,"cart"]},{"work":[2,{"hang":"west"}]},{"work":[3,{"hang":"east"}]},{"work":[0,"cart"]},{"work":[3,{"net":"ravenscar"}]},{"work":[6,{"hang":"west"}]},{"work":[6,{"net":"barrow"}]},{"work":[1,{"hang":"west"}]},{"work":[3,"cart"]},{"work":[3,{"hang":"east"}]},{"work":[3,{"net":"crossley"}]},{"work":[4,{"hang":"east"}]},{"work":[1,{"net":"ravenscar"}]},{"work":[7,{"hang":"west"}]},{"work":[4,"cart"]},{"work":[4,{"hang":"west"}]},{"work":[4,{"net":"denholm"}]},{"work":[1,"cart"]},{"work":[3,"cart"]},{"work":[1,{"hang":"west"}]},"wait","wait","wait","wait","wait","wait","wait"],"booked":[0,1,2,3,4,5,6,7]}],[5,{"turns":[{"work":[8,{"hang":"east"}]},{"work":[10,{"hang":"east"}]},{"work":[8,{"net":"barrow"}]},{"work":[10,{"net":"ravenscar"}]},{"work":[11,{"hang":"east"}]},{"work":[13,{"hang":"west"}]},{"work":[10,"cart"]},{"work":[13,{"net":"crossley"}]},{"work":[8,"cart"]},{"work":[10,{"hang":"west"}]},{"work":[11,"cart"]},{"work":[11,{"hang":"west"}]},{"work":[11,{"net":"barrow"}]},{"work":[9,{"hang":"east"}]},{"work":[9,{"net":"barrow"}]},{"work":[11,"cart"]},{"work":[10,"cart"]},{"work":[9,"cart"]},{"work":[9,{"hang":"west"}]},{"work":[12,{"hang":"west"}]},{"work":[12,{"net":"barrow"}]},{"work":[14,{"hang":"east"}]},{"work":[12,"cart"]},{"work":[12,{"hang":"east"}]},{"work":[15,{"hang":"west"}]},"wait","wait","wait","wait","wait","wait","wait","wait"],"booked":[8,9,10,11,12,13,14,15]}],[6,{"turns":[{"work":[2,"cart"]},{"work":[5,{"hang":"east"}]},{"work":[2,{"hang":"west"}]},{"work":[2,{"net":"barrow"}]},{"work":[0,{"net":"marram"}]},{"work":[2,"cart"]},{"work":[2,{"hang":"west"}]},{"work":[3,{"hang":"east"}]},{"work":[3,{"net":"ravenscar"}]},{"work":[6,{"hang":"west"}]},{"work":[6,{"net":"barrow"}]},{"work":[1,{"hang":"west"}]},{"work":[3,"cart"]},{"work":[3,{"hang":"east"}]},{"work":[3,{"net":"crossley"}]},{"work":[4,{"hang":"east"}]},{"work":[7,{"hang":"west"}]},{"work":[1,{"net":"ravenscar"}]},{"work":[3,"cart"]},{"work":[4,"cart"]},{"work":[4,{"hang":"west"}]},{"work":[4,{"net":"denholm"}]},{"work":[1,"cart"]},{"work":[1,{"hang":"west"}]},"wait","wait","wait","wait","wait","wait","wait","wait"],"booked":[0,1,2,3,4,5,6,7]}],[7,{"turns":[{"work":[8,{"hang":"east"}]},{"work":[8,{"net":"barrow"}]},{"work":[11,{"hang":"west"}]},{"work":[13,{"hang":"west"}]},{"work":[10,{"hang":"east"}]},{"work":[13,{"net":"crossley"}]},{"work":[8,"cart"]},{"work":[10,{"net":"ravenscar"}]},{"work":[11,"cart"]},{"work":[11,{"hang":"east"}]},{"work":[11,{"net":"barrow"}]},{"work":[10,"cart"]},{"work":[10,{"hang":"west"}]},{"work":[9,{"hang":"east"}]},{"work":[9,{"net":"barrow"}]},{"work":[11,"cart"]},{"work":[9,"cart"]},{"work":[9,{"hang":"west"}]},{"work":[10,"cart"]},{"work":[14,{"hang":"east"}]},{"work":[12,{"hang":"west"}]},{"work":[12,{"net":"barrow"}]},"wait",{"work":[15,{"hang":"west"}]},"wait",{"work":[12,"cart"]},{"work":[12,{"hang":"east"}]},"wait","wait","wait","wait","wait"],"booked":[8,9,10,11,12,13,14,15]}],[8,{"turns":[{"work":[2,"cart"]},{"work":[2,{"hang":"west"}]},{"work":[2,{"net":"barrow"}]},{"work":[0,{"net":"marram"}]},{"work":[2,"cart"]},{"work":[2,{"hang":"west"}]},{"work":[3,{"hang":"east"}]},{"work":[3,{"net":"ravenscar"}]},{"work":[5,{"hang":"east"}]},{"work":[6,{"hang":"west"}]},{"work":[6,{"net":"barrow"}]},{"work":[1,{"hang":"west"}]},{"work":[3,"cart"]},{"work":[3,{"hang":"east"}]},{"work":[3,{"net":"crossley"}]},{"work":[4,{"hang":"east"}]},{"work":[1,{"net":"ravenscar"}]},{"work":[7,{"hang":"west"}]},{"work":[4,"cart"]},{"work":[4,{"hang":"west"}]},{"work":[4,{"net":"denholm"}]},{"work":[1,"cart"]},{"work":[3,"cart"]},{"work":[1,{"hang":"west"}]},"wait","wait","wait","wait","wait","wait","wait"],"booked":[0,1,2,3,4,5,6,7]}],[9,{"turns":[{"work":[8,{"hang":"east"}]},{"work":[8,{"net":"barrow"}]},{"work":[11,{"hang":"west"}]},{"work":[10,{"hang":"east"}]},{"work":[8,"cart"]},{"work":[10,{"net":"ravenscar"}]},"wait",{"work":[11,"cart"]},{"work":[11,{"hang":"east"}]},{"work":[11,{"net":"barrow"}]},{"work":[10,"cart"]},{"work":[10,{"hang":"west"}]},{"work":[9,{"hang":"east"}]},{"work":[9,{"net":"barrow"}]},{"work":[11,"cart"]},{"work":[9,"cart"]},{"work":[9,{"hang":"west"}]},{"work":[10,"cart"]},{"work":[14,{"hang":"east"}]},{"work":[12,{"hang":"west"}]},{"work":[12,{"net":"barrow"}]},"wait",{"work":[15,{"hang":"west"}]},"wait",{"work":[12,"cart"]},{"work":[12,{"hang":"east"}]},"wait","wait","wait","wait","wait"],"booked":[8,9,10,11,12,14,15]}],[10,{"turns":[{"work":[0,{"net":"marram"}]},{"work":[5,{"hang":"east"}]},{"work":[6,"cart"]},{"work":[6,{"hang":"west"}]},{"work":[3,{"hang":"east"}]},{"work":[6,{"net":"ravenscar"}]},{"work":[3,{"net":"ravenscar"}]},{"work":[6,"cart"]},{"work":[3,"cart"]},{"work":[1,{"hang":"west"}]},{"work":[3,{"hang":"east"}]},{"work":[3,{"net":"crossley"}]},{"work":[7,{"hang":"west"}]},{"work":[4,{"hang":"east"}]},{"work":[1,{"net":"ravenscar"}]},{"work":[3,"cart"]},"wait",{"work":[4,"cart"]},{"work":[4,{"hang":"west"}]},{"work":[4,{"net":"denholm"}]},{"work":[1,"cart"]},{"work":[1,{"hang":"west"}]},"wait","wait","wait","wait","wait","wait","wait","wait"],"booked":[0,1,3,4,5,6,7]}],[11,{"turns":[{"work":[11,{"hang":"west"}]},{"work":[8,{"hang":"east"}]},{"work":[8,{"net":"barrow"}]},{"work":[10,{"hang":"east"}]},{"work":[10,{"net":"ravenscar"}]},{"work":[8,"cart"]},{"work":[11,"cart"]},{"work":[11,{"hang":"east"}]},{"work":[11,{"net":"barrow"}]},{"work":[10,"cart"]},{"work":[10,{"hang":"west"}]},{"work":[9,{"hang":"east"}]},{"work":[9,{"net":"barrow"}]},{"work":[11,"cart"]},{"work":[9,"cart"]},{"work":[9,{"hang":"west"}]},{"work":[10,"cart"]},{"work":[14,{"hang":"east"}]},{"work":[12,{"hang":"west"}]},{"work":[12,{"net":"barrow"}]},"wait",{"work":[15,{"hang":"west"}]},"wait",{"work":[12,"cart"]},{"work":[12,{"hang":"east"}]},"wait","wait","wait","wait","wait"],"booked":[8,9,10,11,12,14,15]}],[12,{"turns":[{"work":[5,{"hang":"east"}]},{"work":[0,{"hang":"west"}]},{"work":[3,{"hang":"east"}]},{"work":[0,{"net":"crossley"}]},{"work":[3,{"net":"ravenscar"}]},{"work":[6,{"hang":"west"}]},{"work":[0,"cart"]},{"work":[6,{"net":"barrow"}]},{"work":[1,{"hang":"west"}]},{"work":[3,"cart"]},{"work":[3,{"hang":"east"}]},{"work":[3,{"net":"crossley"}]},{"work":[4,{"hang":"east"}]},{"work":[7,{"hang":"west"}]},{"work":[1,{"net":"ravenscar"}]},{"work":[3,"cart"]},{"work":[4,"cart"]},{"work":[4,{"hang":"west"}]},{"work":[4,{"net":"denholm"}]},{"work":[1,"cart"]},{"work":[1,{"hang":"west"}]},"wait","wait","wait","wait","wait","wait","wait","wait"],"booked":[0,1,3,4,5,6,7]}],[13,{"turns":[{"work":[8,{"hang":"east"}]},{"work":[8,{"net":"barrow"}]},{"work":[13,{"hang":"west"}]},{"work":[10,{"hang":"east"}]},{"work":[13,{"net":"crossley"}]},{"work":[8,"cart"]},{"work":[10,{"net":"ravenscar"}]},{"work":[10,"cart"]},{"work":[10,{"hang":"west"}]},{"work":[9,{"hang":"east"}]},{"work":[14,{"hang":"east"}]},{"work":[9,{"net":"barrow"}]},{"work":[10,"cart"]},{"work":[9,"cart"]},{"work":[9,{"hang":"west"}]},{"work":[12,{"hang":"west"}]},{"work":[12,{"net":"barrow"}]},{"work":[12,"cart"]},{"work":[12,{"hang":"east"}]},{"work":[15,{"hang":"west"}]},"wait","wait","wait","wait","wait","wait","wait","wait","wait"],"booked":[8,9,10,12,13,14,15]}],[14,{"turns":[{"work":[5,{"hang":"east"}]},{"work":[0,{"hang":"west"}]},{"work":[3,{"hang":"east"}]},{"work":[0,{"net":"crossley"}]},{"work":[3,{"net":"ravenscar"}]},{"work":[0,"cart"]},{"work":[6,{"hang":"west"}]},{"work":[6,{"net":"barrow"}]},{"work":[1,{"hang":"west"}]},{"work":[3,"cart"]},{"work":[3,{"hang":"east"}]},{"work":[3,{"net":"crossley"}]},{"work":[4,{"hang":"east"}]},{"work":[1,{"net":"ravenscar"}]},{"work":[7,{"hang":"west"}]},{"work":[4,"cart"]},{"work":[4,{"hang":"west"}]},{"work":[4,{"net":"denholm"}]},{"work":[1,"cart"]},{"work":[3,"cart"]},{"work":[1,{"hang":"west"}]},"wait","wait","wait","wait","wait","wait","wait"],"booked":[0,1,3,4,5,6,7]}],[15,{"turns":[{"work":[8,{"hang":"east"}]},{"work":[8,{"net":"barrow"}]},{"work":[10,{"hang":"east"}]},{"work":[8,"cart"]},{"work":[10,{"net":"ravenscar"}]},"wait",{"work":[10,"cart"]},{"work":[10,{"hang":"west"}]},{"work":[9,{"hang":"east"}]},{"work":[14,{"hang":"east"}]},{"work":[9,{"net":"barrow"}]},{"work":[10,"cart"]},{"work":[9,"cart"]},{"work":[9,{"hang":"west"}]},{"work":[12,{"hang":"west"}]},{"work":[12,{"net":"barrow"}]},{"work":[12,"cart"]},{"work":[12,{"hang":"east"}]},{"work":[15,{"hang":"west"}]},"wait","wait","wait","wait","wait","wait","wait","wait","wait"],"booked":[8,9,10,12,14,15]}],[16,{"turns":[{"work":[0,{"hang":"west"}]},{"work":[3,{"hang":"east"}]},{"work":[0,{"net":"crossley"}]},{"work":[3,{"net":"ravenscar"}]},{"work":[0,"cart"]},{"work":[6,{"hang":"west"}]},{"work":[6,{"net":"barrow"}]},{"work":[1,{"hang":"west"}]},{"work":[3,"cart"]},{"work":[3,{"hang":"east"}]},{"work":[3,{"net":"crossley"}]},{"work":[4,{"hang":"east"}]},{"work":[1,{"net":"ravenscar"}]},{"work":[7,{"hang":"west"}]},{"work":[4,"cart"]},{"work":[4,{"hang":"west"}]},{"work":[4,{"net":"denholm"}]},{"work":[1,"cart"]},{"work":[3,"cart"]},{"work":[1,{"hang":"west"}]},"wait","wait","wait","wait","wait","wait","wait"],"booked":[0,1,3,4,6,7]}],[17,{"turns":[{"work":[8,{"hang":"east"}]},{"work":[8,{"net":"barrow"}]},{"work":[10,{"hang":"east"}]},{"work":[8,"cart"]},{"work":[10,{"net":"ravenscar"}]},{"work":[10,"cart"]},{"work":[10,{"hang":"west"}]},{"work":[9,{"hang":"east"}]},{"work":[14,{"hang":"east"}]},{"work":[9,{"net":"barrow"}]},{"work":[10,"cart"]},{"work":[9,"cart"]},{"work":[9,{"hang":"west"}]},{"work":[12,{"hang":"west"}]},{"work":[12,{"net":"barrow"}]},{"work":[12,"cart"]},{"work":[12,{"hang":"east"}]},{"work":[15,{"hang":"west"}]},"wait","wait","wait","wait","wait","wait","wait","wait","wait"],"booked":[8,9,10,12,14,15]}],[18,{"turns":[{"work":[0,{"hang":"west"}]},{"work":[0,{"net":"crossley"}]},{"work":[5,{"hang":"east"}]},{"work":[0,"cart"]},{"work":[6,{"hang":"west"}]},{"work":[6,{"net":"barrow"}]},{"work":[1,{"hang":"west"}]},{"work":[3,{"hang":"east"}]},{"work":[3,{"net":"ravenscar"}]},{"work":[7,{"hang":"west"}]},{"work":[1,{"net":"ravenscar"}]},{"work":[3,"cart"]},{"work":[3,{"hang":"east"}]},{"work":[3,{"net":"crossley"}]},{"work":[1,"cart"]},{"work":[1,{"hang":"west"}]},"wait",{"work":[3,"cart"]},"wait","wait","wait","wait","wait","wait","wait","wait"],"booked":[0,1,3,5,6,7]}],[19,{"turns":[{"work":[10,{"hang":"east"}]},{"work":[10,{"net":"ravenscar"}]},{"work":[11,"cart"]},{"work":[11,{"hang":"west"}]},{"work":[10,"cart"]},{"work":[10,{"hang":"west"}]},{"work":[11,{"net":"barrow"}]},{"work":[9,{"hang":"east"}]},{"work":[9,{"net":"barrow"}]},{"work":[11,"cart"]},{"work":[9,"cart"]},{"work":[9,{"hang":"west"}]},{"work":[10,"cart"]},{"work":[14,{"hang":"east"}]},{"work":[12,{"hang":"west"}]},{"work":[12,{"net":"barrow"}]},"wait",{"work":[15,{"hang":"west"}]},"wait",{"work":[12,"cart"]},{"work":[12,{"hang":"east"}]},"wait","wait","wait","wait","wait"],"booked":[9,10,11,12,14,15]}],[20,{"turns":[{"work":[3,{"net":"ravenscar"}]},{"work":[5,{"hang":"east"}]},{"work":[6,{"hang":"west"}]},{"work":[6,{"net":"barrow"}]},{"work":[1,{"hang":"west"}]},{"work":[3,"cart"]},{"work":[3,{"hang":"east"}]},{"work":[3,{"net":"crossley"}]},{"work":[4,{"hang":"east"}]},{"work":[7,{"hang":"west"}]},{"work":[1,{"net":"ravenscar"}]},{"work":[3,"cart"]},{"work":[4,"cart"]},{"work":[4,{"hang":"west"}]},{"work":[4,{"net":"denholm"}]},{"work":[1,"cart"]},{"work":[1,{"hang":"west"}]},"wait","wait","wait","wait","wait","wait","wait","wait"],"booked":[1,3,4,5,6,7]}],[21,{"turns":[{"work":[10,{"hang":"east"}]},{"work":[13,{"net":"crossley"}]},{"work":[10,{"net":"ravenscar"}]},{"work":[10,"cart"]},{"work":[10,{"hang":"west"}]},{"work":[9,{"hang":"east"}]},{"work":[14,{"hang":"east"}]},{"work":[9,{"net":"barrow"}]},{"work":[10,"cart"]},{"work":[9,"cart"]},{"work":[9,{"hang":"west"}]},{"work":[12,{"hang":"west"}]},{"work":[12,{"net":"barrow"}]},{"work":[12,"cart"]},{"work":[12,{"hang":"east"}]},{"work":[15,{"hang":"west"}]},"wait","wait","wait","wait","wait","wait","wait","wait","wait"],"booked":[9,10,12,13,14,15]}],[22,{"turns":[{"work":[3,{"net":"ravenscar"}]},{"work":[5,{"hang":"east"}]},{"work":[6,{"hang":"west"}]},{"work":[6,{"net":"barrow"}]},{"work":[1,{"hang":"west"}]},{"work":[3,"cart"]},{"work":[3,{"hang":"east"}]},{"work":[3,{"net":"crossley"}]},{"work":[4,{"hang":"east"}]},{"work":[1,{"net":"ravenscar"}]},{"work":[7,{"hang":"west"}]},{"work":[4,"cart"]},{"work":[4,{"hang":"west"}]},{"work":[4,{"net":"denholm"}]},{"work":[1,"cart"]},{"work":[3,"cart"]},{"work":[1,{"hang":"west"}]},"wait","wait","wait","wait","wait","wait","wait"],"booked":[1,3,4,5,6,7]}],[23,{"turns":["wait",{"work":[10,{"net":"ravenscar"}]},{"work":[10,"cart"]},{"work":[10,{"hang":"west"}]},{"work":[9,{"hang":"east"}]},{"work":[14,{"hang":"east"}]},{"work":[9,{"net":"barrow"}]},{"work":[10,"cart"]},{"work":[9,"cart"]},{"work":[9,{"hang":"west"}]},{"work":[12,{"hang":"west"}]},{"work":[12,{"net":"barrow"}]},{"work":[12,"cart"]},{"work":[12,{"hang":"east"}]},{"work":[15,{"hang":"west"}]},"wait","wait","wait","wait","wait","wait","wait","wait","wait"],"booked":[9,10,12,14,15]}],[24,{"turns":[{"work":[5,{"hang":"east"}]},{"work":[6,{"hang":"west"}]},{"work":[6,{"net":"barrow"}]},{"work":[1,{"hang":"west"}]},"wait","wait","wait",{"work":[4,{"hang":"east"}]},{"work":[1,{"net":"ravenscar"}]},{"work":[7,{"hang":"west"}]},{"work":[4,"cart"]},{"work":[4,{"hang":"west"}]},{"work":[4,{"net":"denholm"}]},{"work":[1,"cart"]},"wait",{"work":[1,{"hang":"west"}]},"wait","wait","wait","wait","wait","wait","wait"],"booked":[1,4,5,6,7]}],[25,{"turns":["wait","wait","wait",{"work":[9,{"hang":"east"}]},{"work":[14,{"hang":"east"}]},{"work":[9,{"net":"barrow"}]},"wait",{"work":[9,"cart"]},{"work":[9,{"hang":"west"}]},{"work":[12,{"hang":"west"}]},{"work":[12,{"net":"barrow"}]},{"work":[12,"cart"]},{"work":[12,{"hang":"east"}]},{"work":[15,{"hang":"west"}]},"wait","wait","wait","wait","wait","wait","wait","wait","wait"],"booked":[9,12,14,15]}],[26,{"turns":[{"work":[6,{"hang":"west"}]},{"work":[6,{"net":"barrow"}]},{"work":[1,{"hang":"west"}]},"wait","wait","wait",{"work":[4,{"hang":"east"}]},{"work":[1,{"net":"ravenscar"}]},{"work":[7,{"hang":"west"}]},{"work":[4,"cart"]},{"work":[4,{"hang":"west"}]},{"work":[4,{"net":"denholm"}]},{"work":[1,"cart"]},"wait",{"work":[1,{"hang":"west"}]},"wait","wait","wait","wait","wait","wait","wait"],"booked":[1,4,5,6,7]}],[27,{"turns":["wait","wait",{"work":[9,{"hang":"east"}]},{"work":[14,{"hang":"east"}]},{"work":[9,{"net":"barrow"}]},"wait",{"work":[9,"cart"]},{"work":[9,{"hang":"west"}]},{"work":[12,{"hang":"west"}]},{"work":[12,{"net":"barrow"}]},{"work":[12,"cart"]},{"work":[12,{"hang":"east"}]},{"work":[15,{"hang":"west"}]},"wait","wait","wait","wait","wait","wait","wait","wait","wait"],"booked":[9,12,14,15]}],[28,{"turns":[{"work":[6,{"net":"barrow"}]},{"work":[1,{"hang":"west"}]},"wait","wait","wait",{"work":[4,{"hang":"east"}]},{"work":[1,{"net":"ravenscar"}]},{"work":[7,{"hang":"west"}]},{"work":[4,"cart"]},{"work":[4,{"hang":"west"}]},{"work":[4,{"net":"denholm"}]},{"work":[1,"cart"]},"wait",{"work":[1,{"hang":"west"}]},"wait","wait","wait","wait","wait","wait","wait"],"booked":[1,4,6,7]}],[29,{"turns":["wait",{"work":[9,{"hang":"east"}]},{"work":[14,{"hang":"east"}]},{"work":[9,{"net":"barrow"}]},"wait",{"work":[9,"cart"]},{"work":[9,{"hang":"west"}]},{"work":[12,{"hang":"west"}]},{"work":[12,{"net":"barrow"}]},{"work":[12,"cart"]},{"work":[12,{"hang":"east"}]},{"work":[15,{"hang":"west"}]},"wait","wait","wait","wait","wait","wait","wait","wait","wait"],"booked":[9,12,14,15]}],[30,{"turns":[{"work":[6,{"net":"barrow"}]},{"work":[1,{"hang":"west"}]},{"work":[3,{"hang":"east"}]},{"work":[3,{"net":"ravenscar"}]},{"work":[7,{"hang":"west"}]},{"work":[1,{"net":"ravenscar"}]},{"work":[3,"cart"]},{"work":[3,{"hang":"east"}]},{"work":[3,{"net":"crossley"}]},{"work":[1,"cart"]},{"work":[1,{"hang":"west"}]},{"work":[3,"cart"]},"wait","wait","wait","wait","wait","wait","wait","wait"],"booked":[1,3,6,7]}],[31,{"turns":[{"work":[9,{"hang":"east"}]},{"work":[14,{"hang":"east"}]},{"work":[9,{"net":"barrow"}]},"wait",{"work":[9,"cart"]},{"work":[9,{"hang":"west"}]},{"work":[12,{"hang":"west"}]},{"work":[12,{"net":"barrow"}]},{"work":[12,"cart"]},{"work":[12,{"hang":"east"}]},{"work":[15,{"hang":"west"}]},"wait","wait","wait","wait","wait","wait","wait","wait","wait"],"booked":[9,12,14,15]}],[32,{"turns":[{"work":[1,{"hang":"west"}]},{"work":[3,{"hang":"east"}]},{"work":[3,{"net":"ravenscar"}]},{"work":[7,{"hang":"west"}]},{"work":[1,{"net":"ravenscar"}]},{"work":[3,"cart"]},{"work":[3,{"hang":"east"}]},{"work":[3,{"net":"crossley"}]},{"work":[1,"cart"]},{"work":[1,{"hang":"west"}]},{"work":[3,"cart"]},"wait","wait","wait","wait","wait","wait","wait","wait"],"booked":[1,3,7]}],[33,{"turns":[{"work":[14,{"hang":"east"}]},{"work":[9,{"net":"barrow"}]},"wait",{"work":[9,"cart"]},{"work":[9,{"hang":"west"}]},{"work":[12,{"hang":"west"}]},{"work":[12,{"net":"barrow"}]},{"work":[12,"cart"]},{"work":[12,{"hang":"east"}]},{"work":[15,{"hang":"west"}]},"wait","wait","wait","wait","wait","wait","wait","wait","wait"],"booked":[9,12,14,15]}],[34,{"turns":[{"work":[3,{"hang":"east"}]},{"work":[3,{"net":"ravenscar"}]},{"work":[7,{"hang":"west"}]},{"work":[1,{"net":"ravenscar"}]},{"work":[3,"cart"]},{"work":[3,{"hang":"east"}]},{"work":[3,{"net":"crossley"}]},{"work":[1,"cart"]},{"work":[1,{"hang":"west"}]},{"work":[3,"cart"]},"wait","wait","wait","wait","wait","wait","wait","wait"],"booked":[1,3,7]}],[35,{"turns":[{"work":[14,{"hang":"east"}]},{"work":[9,{"net":"barrow"}]},{"work":[9,"cart"]},{"work":[9,{"hang":"west"}]},{"work":[12,{"hang":"west"}]},{"work":[12,{"net":"barrow"}]},{"work":[12,"cart"]},{"work":[12,{"hang":"east"}]},{"work":[15,{"hang":"west"}]},"wait","wait","wait","wait","wait","wait","wait","wait","wait"],"booked":[9,12,14,15]}],[36,{"turns":[{"work":[4,{"hang":"east"}]},{"work":[7,{"hang":"west"}]},{"work":[1,{"net":"ravenscar"}]},"wait",{"work":[4,"cart"]},{"work":[4,{"hang":"west"}]},{"work":[4,{"net":"denholm"}]},{"work":[1,"cart"]},{"work":[1,{"hang":"west"}]},"wait","wait","wait","wait","wait","wait","wait","wait"],"booked":[1,4,7]}],[37,{"turns":[{"work":[9,{"net":"barrow"}]},{"work":[9,"cart"]},{"work":[9,{"hang":"west"}]},{"work":[12,{"hang":"west"}]},{"work":[12,{"net":"barrow"}]},{"work":[14,{"hang":"east"}]},{"work":[12,"cart"]},{"work":[12,{"hang":"east"}]},{"work":[15,{"hang":"west"}]},"wait","wait","wait","wait","wait","wait","wait","wait"],"booked":[9,12,14,15]}],[38,{"turns":[{"work":[7,{"hang":"west"}]},"wait","wait",{"work":[4,"cart"]},{"work":[4,{"hang":"west"}]},{"work":[4,{"net":"denholm"}]},"wait","wait","wait","wait","wait","wait","wait","wait","wait","wait"],"booked":[4,7]}],[39,{"turns":["wait","wait",{"work":[12,{"hang":"west"}]},{"work":[12,{"net":"barrow"}]},{"work":[14,{"hang":"east"}]},{"work":[12,"cart"]},{"work":[12,{"hang":"east"}]},{"work":[15,{"hang":"west"}]},"wait","wait","wait","wait","wait","wait","wait","wait"],"booked":[12,14,15]}],[40,{"turns":["wait","wait","wait","wait","wait","wait","wait","wait","wait","wait","wait","wait","wait","wait","wait"],"booked":[7]}],[41,{"turns":["wait",{"work":[12,{"hang":"west"}]},{"work":[12,{"net":"barrow"}]},{"work":[14,{"hang":"east"}]},{"work":[12,"cart"]},{"work":[12,{"hang":"east"}]},{"work":[15,{"hang":"west"}]},"wait","wait","wait","wait","wait","wait","wait","wait"],"booked":[12,14,15]}],[42,{"turns":["wait","wait","wait","wait","wait","wait","wait","wait","wait","wait","wait","wait","wait","wait"],"booked":[7]}],[43,{"turns":[{"work":[12,{"hang":"west"}]},{"work":[12,{"net":"barrow"}]},{"work":[14,{"hang":"east"}]},{"work":[12,"cart"]},{"work":[12,{"hang":"east"}]},{"work":[15,{"hang":"west"}]},"wait","wait","wait","wait","wait","wait","wait","wait"],"booked":[12,14,15]}]],"is_closed":false}
