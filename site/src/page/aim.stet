// What the trainee is aiming at.
