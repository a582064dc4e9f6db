{"day":1,"opponent":"pennifold","moves":[],"choices":[[10,{"stages":[{"to":"lantern","train":26},{"to":"elmstead"},{"to":"barrow","train":21},{"to":"ravenscar"}],"was_full":false}]],"lapsed":[],"handovers":[],"is_closed":false}
