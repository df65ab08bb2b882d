.fitted { display: grid; height: 100% }
