.board { display: grid; height: 22rem; }
