/* This leaves room for its three buttons on one line. */
dialog { width: 32rem }
