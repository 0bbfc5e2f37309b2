.alert { margin-bottom: 1rem; }
