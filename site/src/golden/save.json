{"day":200,"opponent":"thackeray","moves":[{"work":[2,{"hang":"west"}]},{"work":[10,{"hang":"west"}]},{"work":[2,{"net":"crossley"}]},{"work":[10,{"net":"tarn"}]},{"work":[0,{"hang":"east"}]},{"work":[8,{"hang":"east"}]},{"work":[0,{"net":"barrow"}]},{"work":[13,{"hang":"west"}]},{"work":[2,"cart"]},{"work":[8,{"net":"denholm"}]},{"work":[2,{"hang":"east"}]},{"work":[8,"cart"]},{"work":[2,{"net":"gullwick"}]},{"work":[8,{"hang":"east"}]},{"work":[0,"cart"]},{"work":[10,"cart"]},{"work":[0,{"hang":"west"}]},{"work":[11,{"hang":"west"}]},{"work":[5,{"hang":"east"}]},{"work":[10,{"hang":"east"}]},{"work":[3,{"hang":"east"}]},"wait",{"work":[3,{"net":"ravenscar"}]},"wait","wait","wait",{"work":[6,{"hang":"east"}]},{"work":[14,{"hang":"east"}]},{"work":[3,"cart"]},{"work":[15,{"hang":"west"}]},{"work":[3,{"hang":"east"}]},{"work":[15,{"net":"barrow"}]},{"work":[3,{"net":"crossley"}]},{"work":[14,{"net":"denholm"}]},"wait",{"work":[10,"cart"]},{"work":[7,{"hang":"west"}]},{"work":[11,"cart"]},{"work":[7,{"net":"denholm"}]},{"work":[11,{"hang":"east"}]},{"work":[4,"cart"]},{"work":[9,"cart"]},{"work":[4,{"hang":"west"}]},{"work":[9,{"hang":"west"}]},{"work":[4,{"net":"crossley"}]},{"work":[11,{"net":"denholm"}]},{"work":[3,"cart"]},"wait",{"work":[4,"cart"]},{"work":[11,"cart"]},"wait",{"work":[11,{"hang":"east"}]},"wait","wait","wait","wait","wait","wait","wait","wait"]}
