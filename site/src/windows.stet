// Which of the open windows has the crane.
