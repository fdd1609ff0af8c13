.after-a-pass { font-style: italic }
small.after-a-pass { display: block }
