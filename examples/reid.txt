name: Ms Reid
employed: yes
home: owned
