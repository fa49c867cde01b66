.study { padding-top: 0.3rem }
.topic { padding-top: 1rem }
