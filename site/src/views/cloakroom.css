.cloakroom {
  position: relative;
  container: board / inline-size;
  border-radius: 12px;
  background:
    radial-gradient(70% 60% at 50% 0, #ffe2a024, transparent),
    repeating-linear-gradient(90deg, #ffffff06 0 2.5%, transparent 0 5%),
    var(--wall);
  box-shadow: inset 0 0 0 1px #ffffff1c, inset 0 0 70px #0007, 0 14px 30px #0005;
  user-select: none;
  -webkit-user-select: none;
}

.at-opera { --wall: #2c2545 }
.at-lodge { --wall: #22352c }
.at-ferry { --wall: #1c2c4a }

/* This is the size of a cell in floor_plan.stet, as a share of the wall. */
.cell { position: absolute; width: 19.05%; height: 31.1%; transform: translate(-50%, -50%) }
